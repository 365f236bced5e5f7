fn joined_of(list: [Text]) -> Joined {
  var joined = Joined()
  for id in list { joined.add(id) }
  joined
}

// Every other piece is kept, and the rest are in a file that then holds `later`.
fn repeat_in(pieces: [List<Text>], later: [List<Text>]) -> Text? {
  var digests = List<Digest>()
  for at, piece in pieces {
    recall: Recall = if at % 2 == 0 {
      :in_file(Span { at, size: 1 })
    } else {
      :kept(joined_of(piece))
    }

    digests.push(Digest(piece.map(id => names.hash(id)), recall))
  }

  first_repeat(digests, span => joined_of(later[span.at]))?.utf8_lossy()
}

fn repeat_of(pieces: [List<Text>]) -> Text? { repeat_in(pieces, pieces) }

test "the first repeat is found, in a piece or across them" (numbered: List<List<u8>>) {
  pieces = numbered.map(piece => piece.map(n => "{"asset-".repeat(Int(n) % 4)}{n}"))
  all = pieces.flatten()
  repeats = List.filled_by(all.size, at => at).filter(at => all[..at].has(all[at]))
  expect repeat_of(pieces) == repeats.first().map(at => all[at])
}

test "a repeat is found whatever group its hash is in" {
  var by_group = Map<Int, Text>()
  for n in 0..2000 { by_group[group_of(names.hash("A{n}"))] = "A{n}" }
  expect by_group.size == group_count
  whole = by_group.values()
  expect repeat_of([whole]) is none
  for id in whole { expect repeat_of([whole, [id]]) == id }
}

test "different ids with equal hashes aren't a repeat" {
  colliding = Digest([names.hash("a"), names.hash("a")], :kept(joined_of(["a", "b"])))
  expect first_repeat([colliding], _ => Joined()) is none
}

test "a repeat isn't missed because the file has changed since" {
  expect repeat_in([["b", "a", "b"]], [["b", "a", "c"]]) fails Changed {}
}
