// Why two equal ids always leave two equal fingerprints in one group.
part of ids

spec fn are_hashes(hashes: [u64], ids: [List<u8>]) -> Bool {
  hashes.size == ids.size and every at in 0..ids.size { hashes[at] == hash_for(ids[at]) }
}

spec fn hashes_for(ids: [List<u8>]) -> List<u64> {
  claim are_hashes(result, ids)

  ids.map(id => hash_for(id))
}

spec fn size_of(hashes: [u64], group: Int) -> Int { hashes.count(hash => group_of(hash) == group) }

spec fn start_of(hashes: [u64], group: Int) -> Int { hashes.count(hash => group_of(hash) < group) }

// Where a hash's fingerprint goes. Each group is filled from its end.
spec fn place_of(hashes: [u64], at: Int) -> Int {
  require 0 <= at < hashes.size

  group = group_of(hashes[at])
  start_of(hashes, group + 1) - size_of(hashes[..at + 1], group)
}

proof fn starts_rise(hashes: [u64], group: Int, later: Int) {
  require group < later
  claim start_of(hashes, group) + size_of(hashes, group) == start_of(hashes, group + 1)
  claim start_of(hashes, group + 1) <= start_of(hashes, later)
}

proof fn place_is_in_group(hashes: [u64], at: Int) {
  require 0 <= at < hashes.size

  spec group = group_of(hashes[at])
  claim start_of(hashes, group) <= place_of(hashes, at) < start_of(hashes, group + 1)
}

proof fn places_differ(hashes: [u64], one: Int, later: Int) {
  require 0 <= one < later < hashes.size
  claim place_of(hashes, one) != place_of(hashes, later)

  place_is_in_group(hashes, one)
  place_is_in_group(hashes, later)
  (group, other) = (group_of(hashes[one]), group_of(hashes[later]))
  if group < other { starts_rise(hashes, group, other) }
  if other < group { starts_rise(hashes, other, group) }
}

spec fn Fingerprints.group(self, group: Int) -> [u32] {
  if 0 <= group < @starts.size - 1 and @starts[group] <= @starts[group + 1] <= @all.size {
    @all[@starts[group]..@starts[group + 1]]
  } else {
    []
  }
}

spec fn Fingerprints.count_for(self, hash: u64) -> Int {
  @group(group_of(hash)).count_of(fingerprint_of(hash))
}

// Whether each hash has its fingerprint in its group, and a repeated one has it twice.
spec fn Fingerprints.has_all(self, hashes: [u64]) -> Bool {
  opaque
  every at in 0..hashes.size {
    @count_for(hashes[at]) >= 1 and every before in 0..at {
      if hashes[before] == hashes[at] { @count_for(hashes[at]) >= 2 }
    }
  }
}

proof fn two_places_count(list: [u32], one: Int, other: Int) {
  require 0 <= one < list.size, 0 <= other < list.size, list[one] == list[other]
  claim list.count_of(list[one]) >= if one == other { 1 } else { 2 }
}

proof fn pair_is_found(found: Fingerprints, hashes: [u64], one: Int, later: Int) {
  require is_placed(found, hashes), 0 <= one <= later < hashes.size, hashes[one] == hashes[later]
  claim found.count_for(hashes[one]) >= if one == later { 1 } else { 2 }

  place_is_in_group(hashes, one)
  if one < later { places_differ(hashes, one, later) }
  group = group_of(hashes[one])
  start = start_of(hashes, group)
  two_places_count(
    found.group(group),
    place_of(hashes, one) - start,
    place_of(hashes, later) - start,
  )
}

spec fn is_placed(found: Fingerprints, hashes: [u64]) -> Bool {
  found.all.size == hashes.size
    and found.starts.size == group_count + 1
    and (every group in 0..group_count + 1 { found.starts[group] == start_of(hashes, group) })
    and every at in 0..hashes.size {
      found.all.get(place_of(hashes, at)) == fingerprint_of(hashes[at])
    }
}

proof fn placed_are_found(found: Fingerprints, hashes: [u64]) {
  require is_placed(found, hashes)
  claim found.has_all(hashes)

  prove every at in 0..hashes.size { found.count_for(hashes[at]) >= 1 }

  prove every at in 0..hashes.size, before in 0..at {
    if hashes[before] == hashes[at] { found.count_for(hashes[at]) >= 2 }
  } by {
    if hashes[before] == hashes[at] { pair_is_found(found, hashes, before, at) }
  }
}

spec fn Digest.group(self, group: Int) -> [u32] {
  if @fingerprints is some(found) { found.group(group) } else { [] }
}

spec fn count_in(digests: [Digest], group: Int, fingerprint: u32) -> Int {
  digests.sum(digest => digest.group(group).count_of(fingerprint))
}

proof fn repeats_are_neighbors(sorted: [u32], item: u32) {
  require every at in 1..sorted.size { sorted[at - 1] <= sorted[at] }
  claim if sorted.count_of(item) >= 2 {
    any at in 1..sorted.size { sorted[at] == item and sorted[at - 1] == item }
  }

  claim if sorted.count_of(item) >= 1 { sorted[sorted.size - 1] >= item }

  if sorted.size > 0 { repeats_are_neighbors(sorted[..sorted.size - 1], item) }
}

spec fn is_suspect(by_group: [Suspects], id: [u8]) -> Bool {
  hash = hash_for(id)
  by_group.get(group_of(hash)) is some(suspects) and suspects.fingerprints.has(fingerprint_of(hash))
}

proof fn repeat_has_fingerprints(
  digests: [Digest],
  piece: Int,
  row: Int,
  later_piece: Int,
  later_row: Int,
) {
  require is_repeat(digests, piece, row, later_piece, later_row)
  claim if piece == later_piece {
    digests[piece].fingerprints is not none
  } else {
    is_overlap(digests, piece, later_piece) and is_overlap(digests, later_piece, piece)
  }
}

proof fn repeat_is_counted(
  digests: [Digest],
  piece: Int,
  row: Int,
  later_piece: Int,
  later_row: Int,
) {
  require is_repeat(digests, piece, row, later_piece, later_row), are_unchanged(digests)
  require digests[piece].fingerprints is not none, digests[later_piece].fingerprints is not none

  spec hash = hash_for(digests[piece].ids()[row])
  spec (group, fingerprint) = (group_of(hash), fingerprint_of(hash))
  claim count_in(digests, group, fingerprint) >= 2
  claim digests[piece].group(group).has(fingerprint)
    and digests[later_piece].group(group).has(fingerprint)

  prove hashes_for(digests[piece].ids())[row] == hash
  prove hashes_for(digests[later_piece].ids())[later_row] == hash
  prove digests[piece].group(group).count_of(fingerprint)
    >= if piece == later_piece { 2 } else { 1 }
  prove digests[later_piece].group(group).count_of(fingerprint) >= 1
}
