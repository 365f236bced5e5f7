// Finds an id that two assets share, among millions. Sorting hashes is much faster than filling one
// Set, and the ids themselves are only compared where their hashes are equal.
import parallel
import sorted/numbers

// This byte is never in UTF-8.
const separator: u8 = 0xff

// The ids of one piece of the register.
pub type Ids { joined: List<u8> = [], hashes: List<u64> = [] }

pub fn Ids.new() -> Ids { Ids {} }

pub inline fn hash(id: [u8]) -> u64 {
  var state = u64(id.size), at: Size = 0
  while at + 8 < id.size {
    state = mix(state ^ id.load_le64(at))
    at += 8
  }

  mix(mix(state) ^ id[at..].load_le64_padded())
}

inline fn mix(bits: u64) -> u64 {
  odd: u64 = 0x9e37_79b9_7f4a_7c15
  (bits *% odd) ^ bits.mul_high(odd)
}

// The id has to be UTF-8.
pub inline fn Ids.add(edit self, id: [u8]) {
  @joined.extend(id)
  @joined.push(separator)
  @hashes.push(hash(id))
}

// The hashes are split by their top bits into ranges, each of which is searched by one core.
const range_bits = 6
const range_count = 1 << range_bits

inline fn range_of(bits: u64) -> Size { Int(bits >> (64 - range_bits)) }

// The hashes are in order of their ranges, and range n starts at `starts[n]`.
pub type SortedIds { joined: List<u8>, hashes: List<u64>, starts: [Size; range_count + 1] }

pub fn Ids.sorted(self) -> SortedIds {
  var starts = [Size(0); range_count + 1], hashes = List.filled(@hashes.size, u64(0))
  for each in @hashes { starts[range_of(each)] += 1 }
  for range in 0..range_count { starts[range + 1] += starts[range] }
  for each in @hashes {
    starts[range_of(each)] -= 1
    hashes[starts[range_of(each)]] = each
  }

  SortedIds { joined: @joined, hashes, starts }
}

fn repeated_hashes(pieces: [SortedIds], range: Int) -> List<u64> {
  var all = List<u64>(), repeated = List<u64>()
  for piece in pieces {
    all.extend(piece.hashes[piece.starts[range]..piece.starts[range + 1]])
  }

  numbers.sort_u64s(edit all)
  for at in 1..all.size {
    if all[at] == all[at - 1] { repeated.push(all[at]) }
  }

  repeated
}

// Returns the first id that repeats an earlier one.
pub fn first_repeat(pieces: [SortedIds]) -> List<u8>? {
  by_range = parallel.filled_by(range_count, range => repeated_hashes(pieces, range))
  suspects = Set.of(by_range.flatten())
  if suspects.is_empty() { return none }

  var seen = Set<List<u8>>()
  for piece in pieces {
    joined = piece.joined.strip_suffix([separator]) else continue
    for id in joined.split(separator) {
      if not suspects.has(hash(id)) { continue }
      if seen.has(id) { return id }
      seen.add(id)
    }
  }

  none
}
