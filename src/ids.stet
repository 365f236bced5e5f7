// Finds an id that two assets share, among millions, without keeping the ids.
//
// A piece whose ids rise, and are outside every other piece's range, can't have a repeat. Any other
// leaves a fingerprint of four bytes for each id. Only the few pieces in which two fingerprints
// match are read again, to compare the ids themselves.
part proofs/ids

import parallel
import sorted/numbers
import ./names
import ./pieces { Span }

// Ids are put in order by their last eight bytes, so A9 is before A10. Any key would find the same
// repeats, since ids whose keys differ aren't equal.
inline fn key_of(id: [u8]) -> u64 {
  claim never panics
  claim terminates

  if id.size >= 8 { return id.load_be64(id.size - 8) }
  (id.load_le64_padded().swap_bytes() >> 8) >> (56 - 8 * id.size)
}

spec fn key_for(id: [u8]) -> u64 {
  opaque
  if id.size <= 1 << 48 { key_of(id) } else { 0 }
}

pub spec fn are_different(ids: [List<u8>]) -> Bool {
  every j in 0..ids.size {
    every i in 0..j { ids[i] != ids[j] }
  }
}

// The range of some ids' keys, and whether each was above those before it.
pub type Keys {
  least: u64 = u64.max_value(),
  greatest: u64 = 0,
  are_rising: Bool = true,
  pub readonly ids: ProofOnly<List<List<u8>>> = proof_only([]),
}
  claim every id in @ids { @least <= key_for(id) <= @greatest }
  claim if @are_rising { are_different(@ids) }

pub fn Keys.new() -> Keys {
  claim result.ids.size == 0

  Keys {}
}

pub inline fn Keys.add(edit self, id: [u8]) {
  claim @ids == old @ids + [id]

  key = key_of(id)
  @are_rising = @are_rising & (key > @greatest)
  (@least, @greatest) = (min(@least, key), max(@greatest, key))
  @ids = proof_only(@ids + [id])
}

pub fn Keys.add_all(edit self, other: Keys) {
  @are_rising = false
  (@least, @greatest) = (min(@least, other.least), max(@greatest, other.greatest))
  @ids = proof_only(@ids + other.ids)
}

fn Keys.is_empty(self) -> Bool { @least > @greatest }

fn Keys.overlaps(self, other: Keys) -> Bool {
  // Ranges that don't overlap have no id in common.
  claim result or every id in @ids { not other.ids.has(id) }

  max(@least, other.least) <= min(@greatest, other.greatest)
}

pub spec fn hash_for(id: [u8]) -> u64 {
  opaque
  if id.size <= 1 << 48 { names.hash(id) } else { 0 }
}

// The keys and hashes of one piece's ids.
pub type Listing { keys: Keys = Keys(), hashes: List<u64> = [] }
  claim are_hashes(@hashes, @keys.ids)

pub spec fn Listing.ids(self) -> List<List<u8>> { @keys.ids }

pub fn Listing.new() -> Listing { Listing {} }

pub fn Listing.clear(edit self) {
  claim @ids().size == 0

  @keys = Keys()
  @hashes.clear()
}

// Returns the id's hash.
pub inline fn Listing.add(edit self, id: [u8]) -> u64 {
  claim @ids() == (old self).ids() + [id]

  hash = names.hash(id)
  prove hash == hash_for(id)
  @keys.add(id)
  @hashes.push(hash)
  hash
}

// Some ids, with a byte after each that's never in UTF-8.
pub type Joined { bytes: List<u8> = [] }

const separator: u8 = 0xff

pub fn Joined.new() -> Joined { Joined {} }

pub fn Joined.add(edit self, id: [u8]) {
  @bytes.extend(id)
  @bytes.push(separator)
}

spec fn Joined.ids(self) -> List<List<u8>> {
  if @bytes.strip_suffix([separator]) is some(bytes) { bytes.parts(separator) } else { [] }
}

fn Joined.list(self) -> List<[u8]> {
  claim result == @ids()

  bytes = @bytes.strip_suffix([separator]) else return []
  bytes.split(separator).list()
}

// A hash's top bits pick one of these groups, each of which is searched by one core. Its low 32
// bits are the fingerprint. Ten million different ids then have about 90 matches.
const group_bits = 7
const group_count = 1 << group_bits

inline fn group_of(hash: u64) -> Size { Int(hash >> (64 - group_bits)) }

inline fn fingerprint_of(hash: u64) -> u32 { u32(hash & 0xffff_ffff) }

// They're in order of their groups, and group n starts at `starts[n]`.
type Fingerprints { all: List<u32>, starts: List<u32> }

simd fn Fingerprints.of(hashes: [u64]) -> Fingerprints {
  claim result.has_all(hashes)

  var starts = [u32(0); group_count + 1], all = List.filled(hashes.size, u32(0))
  for at, hash in hashes {
    invariant every group in 0..group_count + 1 { starts[group] == size_of(hashes[..at], group) }

    starts[group_of(hash)] += 1
  }

  for group in 0..group_count {
    invariant every done in 0..group + 1 { starts[done] == start_of(hashes, done + 1) }
    invariant every later in group + 1..group_count + 1 { starts[later] == size_of(hashes, later) }

    starts[group + 1] += starts[group]
  }

  for at, hash in hashes {
    invariant every group in 0..group_count + 1 {
      starts[group] == start_of(hashes, group + 1) - size_of(hashes[..at], group)
    }

    invariant every done in 0..at {
      all.get(place_of(hashes, done)) == fingerprint_of(hashes[done])
    }

    starts[group_of(hash)] -= 1
    prove every done in 0..at { place_of(hashes, done) != place_of(hashes, at) } by {
      places_differ(hashes, done, at)
    }

    all[starts[group_of(hash)]] = fingerprint_of(hash)
  }

  prove every group in 0..group_count + 1 { starts[group] == start_of(hashes, group) } by {
    starts_rise(hashes, group, group + 1)
  }

  found = Fingerprints { all, starts: starts[..] }
  proof placed_are_found(found, hashes)
  found
}

// How to get a piece's ids back. They're only kept if it can't be read again, as from a pipe.
pub type Recall = in_file(Span) | kept(Joined)

// What's kept of one piece's ids. It has no fingerprints if it's unlikely to need them.
pub type Digest {
  recall: Recall,
  keys: Keys,
  checksum: u64,
  fingerprints: Fingerprints?,

  // Whether the same ids have come back each time that they were recalled.
  pub readonly is_unchanged: ProofOnly<Bool> = proof_only(true),
}
  claim if @fingerprints is some(found) {
    not @is_unchanged or found.has_all(hashes_for(@keys.ids))
  } else {
    @keys.are_rising
  }

pub spec fn Digest.ids(self) -> List<List<u8>> { @keys.ids }

// `to_come` has the keys of some ids that are known to be in other pieces.
pub fn Digest.new(listing: Listing, to_come: Keys, take recall: Recall) -> Digest {
  claim result.ids() == listing.ids() and result.is_unchanged

  Listing { keys, hashes } = listing
  var checksum: u64 = 0
  for hash in hashes { checksum +%= hash }
  is_alone = keys.are_rising and not keys.overlaps(to_come)
  Digest {
    recall,
    keys,
    checksum,
    fingerprints: if is_alone { none } else { Fingerprints.of(hashes) },
  }
}

inline fn Digest.in_group(self, group: Size) -> [u32] {
  claim result == @group(group)

  if @fingerprints is some(found) {
    found.all[found.starts[group]..found.starts[group + 1]]
  } else {
    []
  }
}

// The file no longer has the ids that it had.
pub data Changed {}

fn Digest.recalled<E>(edit self, read_again: fn(Span) -> Joined fails E | Changed) -> Joined {
  claim @keys == old @keys
    and @fingerprints == old @fingerprints
    and (old @is_unchanged or not @is_unchanged)
  claim if succeeds {
    @is_unchanged == (old @is_unchanged and result.ids() == @ids())
  }

  recalled: Joined = match @recall {
    :kept(joined) => joined
    :in_file(span) => {
      joined = read_again(span)
      var sum: u64 = 0
      for id in joined.list() { sum +%= names.hash(id) }
      if sum != @checksum { fail Changed {} }
      joined
    }
  }

  @is_unchanged = proof_only(@is_unchanged and recalled.ids() == @ids())
  recalled
}

spec fn is_overlap(digests: [Digest], one: Int, other: Int) -> Bool {
  0 <= one < digests.size
    and 0 <= other < digests.size
    and one != other
    and max(digests[one].keys.least, digests[other].keys.least)
      <= min(digests[one].keys.greatest, digests[other].keys.greatest)
}

// Says for each piece whether its range overlaps another's.
fn overlaps_among(digests: [Digest]) -> List<Bool> {
  claim result.size == digests.size
  claim every one in 0..digests.size {
    every other in 0..digests.size {
      if is_overlap(digests, one, other) { result[one] }
    }
  }

  var is_overlapped = List.filled(digests.size, false), furthest: Size? = none
  order = List.filled_by(digests.size, n => n).sorted_by(n => digests[n].keys.least)

  for at, number in order {
    invariant if furthest is some(last) {
      order[..at].has(last) and not digests[last].keys.is_empty()
    }

    // A range that hasn't met another is either the furthest, or ends before all that are to come.
    invariant every i in 0..at {
      range = digests[order[i]].keys
      range.is_empty()
        or (furthest is some(last)
          and range.greatest <= digests[last].keys.greatest
          and (is_overlapped[order[i]]
            or order[i] == last
            or every j in at..order.size { range.greatest < digests[order[j]].keys.least }))
    }

    invariant every j in 0..at {
      every i in 0..j {
        if is_overlap(digests, order[i], order[j]) {
          is_overlapped[order[i]] and is_overlapped[order[j]]
        }
      }
    }

    keys = digests[number].keys
    if keys.is_empty() { continue }
    if furthest is some(other) {
      if keys.overlaps(digests[other].keys) {
        (is_overlapped[number], is_overlapped[other]) = (true, true)
      }

      if keys.greatest <= digests[other].keys.greatest { continue }
    }

    furthest = number
  }

  is_overlapped
}

// The fingerprints that match in one group, and the numbers of the pieces that have them.
data Suspects { fingerprints: Set<u32> = Set(), pieces: List<Size> = [] }

fn suspects_in(digests: [Digest], group: Size) -> Suspects {
  claim every fingerprint: u32 {
    if count_in(digests, group, fingerprint) >= 2 { result.fingerprints.has(fingerprint) }
  }

  claim every number in 0..digests.size {
    every fingerprint in digests[number].group(group) {
      if result.fingerprints.has(fingerprint) { result.pieces.has(number) }
    }
  }

  var all = List<u32>(), suspects = Suspects {}
  for at, digest in digests {
    invariant every fingerprint: u32 {
      all.count_of(fingerprint) == count_in(digests[..at], group, fingerprint)
    }

    all.extend(digest.in_group(group))
  }

  numbers.sort_u32s(edit all)
  for at in 1..all.size {
    invariant every done in 1..at {
      if all[done] == all[done - 1] { suspects.fingerprints.has(all[done]) }
    }

    if all[at] == all[at - 1] { suspects.fingerprints.add(all[at]) }
  }

  prove every fingerprint: u32 {
    if all.count_of(fingerprint) >= 2 { suspects.fingerprints.has(fingerprint) }
  } by {
    repeats_are_neighbors(all, fingerprint)
  }

  if suspects.fingerprints.is_empty() { return suspects }
  for number, digest in digests {
    invariant every done in 0..number {
      every fingerprint in digests[done].group(group) {
        if suspects.fingerprints.has(fingerprint) { suspects.pieces.has(done) }
      }
    }

    if digest.in_group(group).any(each => suspects.fingerprints.has(each)) {
      suspects.pieces.push(number)
    }
  }

  suspects
}

// Whether the ids at these two places, each a piece's number and a row's, are a repeat.
pub spec fn is_repeat(
  digests: [Digest],
  piece: Int,
  row: Int,
  later_piece: Int,
  later_row: Int,
) -> Bool {
  0 <= piece <= later_piece < digests.size
    and (piece < later_piece or row < later_row)
    and 0 <= row < digests[piece].ids().size
    and 0 <= later_row < digests[later_piece].ids().size
    and digests[piece].ids()[row] == digests[later_piece].ids()[later_row]
}

// Gives fingerprints to each piece whose range overlaps another's.
fn add_fingerprints<E>(edit digests: [Digest], read_again: fn(Span) -> Joined fails E | Changed) {
  claim every number in 0..digests.size { digests[number].keys == (old digests)[number].keys }
  claim if succeeds {
    every one in 0..digests.size {
      every other in 0..digests.size {
        if is_overlap(digests, one, other) { digests[one].fingerprints is not none }
      }
    }
  }

  overlapped = overlaps_among(digests)
  for number, is_overlapped in overlapped {
    if is_overlapped and digests[number].fingerprints is none {
      digests[number].add_fingerprints(read_again)
    }
  }
}

fn Digest.add_fingerprints<E>(edit self, read_again: fn(Span) -> Joined fails E | Changed) {
  claim @keys == old @keys
  claim if succeeds { @fingerprints is not none }

  joined = @recalled(read_again)
  hashes = joined.list().map(id => names.hash(id))
  @fingerprints = Fingerprints.of(hashes)
}

// Returns the first suspect id that's been seen before. Until then, it adds each one to `seen`.
fn first_seen(ids: [[u8]], by_group: [Suspects], edit seen: Set<List<u8>>) -> List<u8>? {
  claim every id in old seen { seen.has(id) }
  claim if result is none {
    every at in 0..ids.size {
      if is_suspect(by_group, ids[at]) {
        seen.has(ids[at])
          and not (old seen).has(ids[at])
          and every before in 0..at { ids[before] != ids[at] }
      }
    }
  }

  for row, id in ids {
    invariant every each in old seen { seen.has(each) }
    invariant every at in 0..row {
      if is_suspect(by_group, ids[at]) {
        seen.has(ids[at])
          and not (old seen).has(ids[at])
          and every before in 0..at { ids[before] != ids[at] }
      }
    }

    hash = names.hash(id)
    if not by_group[group_of(hash)].fingerprints.has(fingerprint_of(hash)) { continue }
    if seen.has(id) { return id }
    seen.add(id)
  }

  none
}

// Returns the first id that repeats an earlier one.
pub fn first_repeat<E>(
  edit digests: [Digest],
  read_again: fn(Span) -> Joined fails E | Changed,
) -> List<u8>? {
  claim every number in 0..digests.size { digests[number].ids() == (old digests)[number].ids() }

  // No repeat is missed, in a piece or across two, if reading again gives the same ids.
  claim if succeeds and result is none and are_unchanged(digests) {
    every piece: Int, row: Int, later_piece: Int, later_row: Int {
      not is_repeat(digests, piece, row, later_piece, later_row)
    }
  }

  add_fingerprints(edit digests, read_again)
  spec printed = digests
  prove every piece: Int, row: Int, later_piece: Int, later_row: Int {
    if is_repeat(printed, piece, row, later_piece, later_row) {
      printed[piece].fingerprints is not none and printed[later_piece].fingerprints is not none
    }
  } by {
    if is_repeat(printed, piece, row, later_piece, later_row) {
      repeat_has_fingerprints(printed, piece, row, later_piece, later_row)
    }
  }

  if digests.all(digest => digest.fingerprints is none) { return none }
  by_group = parallel.filled_by(group_count, group => suspects_in(digests, group))
  var numbers_to_read = by_group.flat_map(suspects => suspects.pieces).sorted()
  numbers_to_read.dedup()
  prove every piece: Int, row: Int, later_piece: Int, later_row: Int {
    if are_unchanged(printed) and is_repeat(printed, piece, row, later_piece, later_row) {
      is_suspect(by_group, printed[piece].ids()[row])
        and numbers_to_read.has(piece)
        and numbers_to_read.has(later_piece)
    }
  } by {
    if are_unchanged(printed) and is_repeat(printed, piece, row, later_piece, later_row) {
      repeat_is_counted(printed, piece, row, later_piece, later_row)
      group = group_of(hash_for(printed[piece].ids()[row]))
      prove by_group[group].pieces.has(piece) and by_group[group].pieces.has(later_piece)
    }
  }

  var seen = Set<List<u8>>()
  for at, number in numbers_to_read {
    invariant every each in 0..digests.size {
      digests[each].keys == printed[each].keys
        and (printed[each].is_unchanged or not digests[each].is_unchanged)
    }

    invariant if are_unchanged(digests) {
      every done in numbers_to_read[..at] {
        done < printed.size and every id in printed[done].ids() {
          if is_suspect(by_group, id) { seen.has(id) }
        }
      }
    }

    invariant if are_unchanged(digests) {
      every done in numbers_to_read[..at], piece: Int, row: Int, later_row: Int {
        not is_repeat(printed, piece, row, done, later_row)
      }
    }

    spec were_unchanged = are_unchanged(digests)
    joined = digests[number].recalled(read_again)
    prove if are_unchanged(digests) {
      were_unchanged and are_unchanged(printed) and joined.ids() == printed[number].ids()
    }

    prove every earlier in numbers_to_read {
      if earlier < number { numbers_to_read[..at].has(earlier) }
    }

    if first_seen(joined.list(), by_group, edit seen) is some(id) { return id }
    prove if are_unchanged(digests) {
      every piece: Int, row: Int, later_row: Int {
        not is_repeat(printed, piece, row, number, later_row)
      }
    }
  }

  none
}

pub spec fn are_unchanged(digests: [Digest]) -> Bool {
  every digest in digests { digest.is_unchanged }
}
