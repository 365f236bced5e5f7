// Finds an id that two assets share, among millions, without keeping the ids.
//
// A piece whose ids rise, and are outside every other piece's range, can't have a repeat. Any other
// leaves a fingerprint of four bytes for each id. Only the few pieces in which two fingerprints
// match are read again, to compare the ids themselves.
import parallel
import sorted/numbers
import ./names
import ./pieces { Span }

// Ids are put in order by their last eight bytes, so A9 is before A10. Any key would find the same
// repeats, since ids whose keys differ aren't equal.
inline fn key_of(id: [u8]) -> u64 {
  claim never panics
  claim terminates

  if id.size >= 8 { return id.load_be64(id.size - 8) }
  (id.load_le64_padded().swap_bytes() >> 8) >> (56 - 8 * id.size)
}

spec fn key_for(id: [u8]) -> u64 {
  opaque
  if id.size <= 1 << 48 { key_of(id) } else { 0 }
}

pub spec fn are_different(ids: [List<u8>]) -> Bool {
  every j in 0..ids.size {
    every i in 0..j { ids[i] != ids[j] }
  }
}

// The range of some ids' keys, and whether each was above those before it.
pub type Keys {
  least: u64 = u64.max_value(),
  greatest: u64 = 0,
  are_rising: Bool = true,
  pub readonly ids: ProofOnly<List<List<u8>>> = proof_only([]),
}
  claim every id in @ids { @least <= key_for(id) <= @greatest }
  claim if @are_rising { are_different(@ids) }

pub fn Keys.new() -> Keys {
  claim result.ids.size == 0

  Keys {}
}

pub inline fn Keys.add(edit self, id: [u8]) {
  claim @ids == old @ids + [id]

  key = key_of(id)
  prove key == key_for(id)
  @are_rising = @are_rising & (key > @greatest)
  (@least, @greatest) = (min(@least, key), max(@greatest, key))
  @ids = proof_only(@ids + [id])
}

pub fn Keys.add_all(edit self, other: Keys) {
  @are_rising = false
  (@least, @greatest) = (min(@least, other.least), max(@greatest, other.greatest))
  @ids = proof_only(@ids + other.ids)
}

fn Keys.is_empty(self) -> Bool { @least > @greatest }

fn Keys.overlaps(self, other: Keys) -> Bool {
  // Ranges that don't overlap have no id in common.
  claim result or every id in @ids { not other.ids.has(id) }

  max(@least, other.least) <= min(@greatest, other.greatest)
}

// Some ids, with a byte after each that's never in UTF-8.
pub type Joined { bytes: List<u8> = [] }

const separator: u8 = 0xff

pub fn Joined.new() -> Joined { Joined {} }

pub fn Joined.add(edit self, id: [u8]) {
  @bytes.extend(id)
  @bytes.push(separator)
}

fn Joined.each(self, handle: fn([u8])) {
  bytes = @bytes.strip_suffix([separator]) else return
  for id in bytes.split(separator) { handle(id) }
}

// A hash's top bits pick one of these groups, each of which is searched by one core. Its low 32
// bits are the fingerprint. Ten million different ids then have about 90 matches.
const group_bits = 7
const group_count = 1 << group_bits

inline fn group_of(hash: u64) -> Size { Int(hash >> (64 - group_bits)) }

inline fn fingerprint_of(hash: u64) -> u32 { u32(hash & 0xffff_ffff) }

// They're in order of their groups, and group n starts at `starts[n]`.
type Fingerprints { all: List<u32>, starts: List<u32> }

simd fn Fingerprints.of(hashes: [u64]) -> Fingerprints {
  var starts = [u32(0); group_count + 1], all = List.filled(hashes.size, u32(0))
  for hash in hashes { starts[group_of(hash)] += 1 }
  for group in 0..group_count { starts[group + 1] += starts[group] }
  for hash in hashes {
    starts[group_of(hash)] -= 1
    all[starts[group_of(hash)]] = fingerprint_of(hash)
  }

  Fingerprints { all, starts: starts[..] }
}

// How to get a piece's ids back. They're only kept if it can't be read again, as from a pipe.
pub type Recall = in_file(Span) | kept(Joined)

// What's kept of one piece's ids. It has no fingerprints if it's unlikely to need them.
pub type Digest { recall: Recall, keys: Keys, checksum: u64, fingerprints: Fingerprints? }

// `to_come` has the keys of some ids that are known to be in other pieces.
pub fn Digest.new(hashes: [u64], keys: Keys, to_come: Keys, take recall: Recall) -> Digest {
  var checksum: u64 = 0
  for hash in hashes { checksum +%= hash }
  is_alone = keys.are_rising and not keys.overlaps(to_come)
  Digest {
    recall,
    keys,
    checksum,
    fingerprints: if is_alone { none } else { Fingerprints.of(hashes) },
  }
}

inline fn Digest.in_group(self, group: Size) -> [u32] {
  if @fingerprints is some(found) {
    found.all[found.starts[group]..found.starts[group + 1]]
  } else {
    []
  }
}

// The file no longer has the ids that it had.
pub data Changed {}

fn Digest.ids<E>(self, read_again: fn(Span) -> Joined fails E | Changed) -> Joined {
  match @recall {
    :kept(joined) => joined
    :in_file(span) => {
      joined = read_again(span)
      var sum: u64 = 0
      joined.each(id => { sum +%= names.hash(id) })
      if sum != @checksum { fail Changed {} }
      joined
    }
  }
}

spec fn is_overlap(digests: [Digest], one: Int, other: Int) -> Bool {
  0 <= one < digests.size
    and 0 <= other < digests.size
    and one != other
    and max(digests[one].keys.least, digests[other].keys.least)
      <= min(digests[one].keys.greatest, digests[other].keys.greatest)
}

// Says for each piece whether its range overlaps another's.
fn overlaps_among(digests: [Digest]) -> List<Bool> {
  claim result.size == digests.size
  claim every one in 0..digests.size {
    every other in 0..digests.size {
      if is_overlap(digests, one, other) { result[one] }
    }
  }

  var is_overlapped = List.filled(digests.size, false), furthest: Size? = none
  order = List.filled_by(digests.size, n => n).sorted_by(n => digests[n].keys.least)
  prove every n in order { 0 <= n < digests.size }
  prove every n in 0..digests.size { order.has(n) }
  prove every j in 0..order.size {
    every i in 0..j { digests[order[i]].keys.least <= digests[order[j]].keys.least }
  }

  for at, number in order {
    invariant is_overlapped.size == digests.size
    invariant if furthest is some(last) {
      order[..at].has(last) and not digests[last].keys.is_empty()
    }

    // A range that hasn't met another is either the furthest, or ends before all that are to come.
    invariant every i in 0..at {
      range = digests[order[i]].keys
      range.is_empty()
        or (furthest is some(last)
          and range.greatest <= digests[last].keys.greatest
          and (is_overlapped[order[i]]
            or order[i] == last
            or every j in at..order.size { range.greatest < digests[order[j]].keys.least }))
    }

    invariant every j in 0..at {
      every i in 0..j {
        if is_overlap(digests, order[i], order[j]) {
          is_overlapped[order[i]] and is_overlapped[order[j]]
        }
      }
    }

    keys = digests[number].keys
    if keys.is_empty() { continue }
    if furthest is some(other) {
      if keys.overlaps(digests[other].keys) {
        (is_overlapped[number], is_overlapped[other]) = (true, true)
      }

      if keys.greatest <= digests[other].keys.greatest { continue }
    }

    furthest = number
  }

  is_overlapped
}

// The fingerprints that match in one group, and the numbers of the pieces that have them.
data Suspects { fingerprints: Set<u32> = Set(), pieces: List<Size> = [] }

fn suspects_in(digests: [Digest], group: Size) -> Suspects {
  var all = List<u32>(), suspects = Suspects {}
  for digest in digests { all.extend(digest.in_group(group)) }
  numbers.sort_u32s(edit all)
  for at in 1..all.size {
    if all[at] == all[at - 1] { suspects.fingerprints.add(all[at]) }
  }

  if suspects.fingerprints.is_empty() { return suspects }
  for number, digest in digests {
    if digest.in_group(group).any(each => suspects.fingerprints.has(each)) {
      suspects.pieces.push(number)
    }
  }

  suspects
}

// Returns the first id that repeats an earlier one.
pub fn first_repeat<E>(
  take digests: List<Digest>,
  read_again: fn(Span) -> Joined fails E | Changed,
) -> List<u8>? {
  for number, is_overlapped in overlaps_among(digests) {
    if not is_overlapped or digests[number].fingerprints is not none { continue }
    var hashes = List<u64>()
    digests[number].ids(read_again).each(id => hashes.push(names.hash(id)))
    digests[number].fingerprints = Fingerprints.of(hashes)
  }

  if digests.all(digest => digest.fingerprints is none) { return none }
  by_group = parallel.filled_by(group_count, group => suspects_in(digests, group))
  var numbers_to_read = by_group.flat_map(suspects => suspects.pieces).sorted()
  numbers_to_read.dedup()

  var seen = Set<List<u8>>(), repeat: List<u8>? = none
  for number in numbers_to_read {
    digests[number].ids(read_again).each(id => {
      hash = names.hash(id)
      if not by_group[group_of(hash)].fingerprints.has(fingerprint_of(hash)) { return }
      if repeat is none and seen.has(id) { repeat = id }
      seen.add(id)
    })

    if repeat is not none { break }
  }

  repeat
}
