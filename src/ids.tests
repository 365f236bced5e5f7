fn piece_of(names: [Text]) -> SortedIds {
  var ids = Ids()
  for name in names { ids.add(name) }
  ids.sorted()
}

test "the first repeat is found, in a piece or across them" (numbered: List<List<u8>>) {
  pieces = numbered.map(piece => piece.map(n => "{"asset-".repeat(Int(n) % 4)}{n}"))
  all = pieces.flatten()
  repeats = List.filled_by(all.size, at => at).filter(at => all[..at].has(all[at]))
  expect first_repeat(pieces.map(names => piece_of(names)))?.utf8_lossy()
    == repeats.first().map(at => all[at])
}

test "a repeat is found whatever range its hash is in" {
  names = List.filled_by(400, n => "A{n}")
  expect Set.of(names.map(name => range_of(hash(name)))).size == range_count
  whole = piece_of(names)
  expect first_repeat([whole]) is none
  for name in names {
    expect first_repeat([whole, piece_of([name])])?.utf8_lossy() == name
  }
}

test "different ids with equal hashes aren't a repeat" {
  colliding = Ids {
    ..Ids(),
    joined: ['a', separator, 'b', separator],
    hashes: [hash("a"), hash("a")],
  }

  expect first_repeat([colliding.sorted()]) is none
}
