fn joined_of(list: [Text]) -> Joined {
  var joined = Joined()
  for id in list { joined.add(id) }
  joined
}

fn keys_of(list: [Text]) -> Keys {
  var keys = Keys()
  for id in list { keys.add(id) }
  keys
}

fn listing_of(list: [Text]) -> Listing {
  var listing = Listing()
  for id in list { _ = listing.add(id) }
  listing
}

// Every other piece is kept, and the rest are in a file that then holds `later`.
fn repeat_in(pieces: [List<Text>], later: [List<Text>]) -> Text? {
  var digests = List<Digest>()
  for at, piece in pieces {
    recall: Recall = if at % 2 == 0 {
      :in_file(Span { at, size: 1 })
    } else {
      :kept(joined_of(piece))
    }

    digests.push(Digest(listing_of(piece), Keys(), recall))
  }

  first_repeat(edit digests, span => joined_of(later[span.at]))?.utf8_lossy()
}

fn repeat_of(pieces: [List<Text>]) -> Text? { repeat_in(pieces, pieces) }

test "the first repeat is found, in a piece or across them" (numbered: List<List<u8>>) {
  pieces = numbered.map(piece => piece.map(n => "{"asset-".repeat(Int(n) % 4)}{n}"))
  all = pieces.flatten()
  repeats = List.filled_by(all.size, at => at).filter(at => all[..at].has(all[at]))
  expect repeat_of(pieces) == repeats.first().map(at => all[at])
}

test "a repeat is found whatever group its hash is in" {
  var by_group = Map<Int, Text>()
  for n in 0..2000 { by_group[group_of(names.hash("A{n}"))] = "A{n}" }
  expect by_group.size == group_count
  whole = by_group.values()
  expect repeat_of([whole]) is none
  for id in whole { expect repeat_of([whole, [id]]) == id }
}

test "different ids with equal fingerprints aren't a repeat" {
  (one, other) = (names.hash("A500883"), names.hash("A514093"))
  expect group_of(one) == group_of(other) and fingerprint_of(one) == fingerprint_of(other)
  expect repeat_of([["A514093", "A500883"]]) is none
  expect repeat_of([["A514093", "A500883"], ["A514093"]]) == "A514093"
}

test "a repeat isn't missed because the file has changed since" {
  expect repeat_in([["b", "a", "b"]], [["b", "a", "c"]]) fails Changed {}
}

test "a repeat is found among rising pieces, however their ranges lie" (runs: List<(u8, u8, u8)>) {
  pieces = runs.first_items(6).map(((first, step, count)) => {
    List.filled_by(count % 4, n => "A{first % 40 + n * (1 + step % 12)}")
  })

  all = pieces.flatten()
  repeats = List.filled_by(all.size, at => at).filter(at => all[..at].has(all[at]))
  expect repeat_of(pieces) == repeats.first().map(at => all[at])
}

test "ranges that only touch, or lie inside a third, overlap" {
  expect repeat_of([["A1", "A2"], ["A2", "A3"]]) == "A2"
  expect repeat_of([["A1", "A7", "A9"], ["A2", "A3"], [], ["A7"]]) == "A7"
}

test "pieces that rise, and are apart, keep no fingerprints and aren't read again" {
  expect Digest(listing_of(["A9", "A10"]), keys_of(["A11"]), :kept(Joined())).fingerprints is none
  expect repeat_in([["A9", "A10"], ["A1"], ["FA-00000001", "FA-00000002"]], []) is none
}
