// Hashes ids and departments, and numbers them. A Map would do, but it makes a list of each name,
// and takes a branch or a call that depends on its size.

// Up to this size, a name is told from all others by its size and three words, which may overlap.
const short_size = 24

pub type Outline { size: Size, first: u64, middle: u64, last: u64 }

pub spec fn Outline.is_of(self, name: [u8]) -> Bool {
  opaque
  size = name.size
  @size == size
    and if size < 8 {
      every at in 0..size { byte_of(@first, at) == name[at] }
    } else {
      every at in 0..8 {
        byte_of(@first, at) == name[at]
          and byte_of(@middle, at) == name[(size - 8) / 2 + at]
          and byte_of(@last, at) == name[size - 8 + at]
      }
    }
}

pub proof fn sure_names_are_equal(outline: Outline, name: [u8], other: Outline, other_name: [u8]) {
  require outline.is_of(name), other.is_of(other_name)
  claim if outline.is_surely(other) { name == other_name }

  if outline.is_surely(other) { prove outline == other }
}

pub inline fn Outline.of(name: [u8]) -> Outline {
  claim result.is_of(name)

  if name.size < 8 {
    return Outline { size: name.size, first: name.load_le64_padded(), middle: 0, last: 0 }
  }

  last = name.size - 8
  Outline {
    size: name.size,
    first: name.load_le64(0),
    middle: name.load_le64(last >> 1),
    last: name.load_le64(last),
  }
}

// Is true just when the names are equal and short.
pub inline fn Outline.is_surely(self, other: Outline) -> Bool {
  differences = (@first ^ other.first) | (@middle ^ other.middle) | (@last ^ other.last)
  differences | u64(@size ^ other.size) == 0 and @size <= short_size
}

inline fn is_same(one: [u8], other: [u8]) -> Bool {
  claim if result { one == other }

  proof sure_names_are_equal(Outline.of(one), one, Outline.of(other), other)
  if one.size > short_size { one == other } else { Outline.of(one).is_surely(Outline.of(other)) }
}

// Each salt has a byte that's never in UTF-8, so no word of a name can make a factor 0.
const salts: [u64; 3] = [0x9e37_79b9_7f4a_ff15, 0xe703_7ed1_a0b4_ffdb, 0x8ebc_6af0_9c88_ffe3]

inline fn mix(a: u64, b: u64) -> u64 { (a *% b) ^ a.mul_high(b) }

pub inline fn hash(name: [u8]) -> u64 {
  claim never panics
  claim terminates

  Outline { first, middle, last, .. } = Outline.of(name)
  var state = mix(first ^ salts[0], last ^ salts[1]) ^ u64(name.size)
  if name.size > short_size {
    for at in 8..name.size - 8 by 8 { state = mix(state, name.load_le64(at) ^ salts[0]) ^ state }
  }

  mix(state, middle ^ salts[2])
}

// Names, numbered from 0 in the order that they were added.
pub type Names {
  bytes: List<u8> = [],
  starts: List<Size> = [0],    // and then where the last one ends
  slots: List<u32> = [0; 16],  // 0, or 1 more than a name's number, at or after its hash
  pub readonly all: ProofOnly<List<List<u8>>> = proof_only([]),
}
  claim @starts.size == @all.size + 1 and @starts[@all.size] == @bytes.size
  claim every n in 0..@all.size {
    @starts[n] <= @starts[n + 1] <= @bytes.size and @bytes[@starts[n]..@starts[n + 1]] == @all[n]
  }

pub fn Names.new() -> Names {
  claim result.all.size == 0

  Names {}
}

pub inline fn Names.count(self) -> Size { @starts.size - 1 }

pub inline fn Names.get(self, number: Size) -> [u8] {
  claim number < @all.size and result == @all[number]

  @bytes[@starts[number]..@starts[number + 1]]
}

// `bits` has to be the name's hash.
pub inline fn Names.find(self, name: [u8], bits: u64) -> Size? {
  claim if result is some(number) { number < @all.size and @all[number] == name }

  mask = @slots.size - 1
  var at = Int(bits >> 1) & mask
  loop {
    slot = Int(@slots[at])
    if slot == 0 { return none }
    if is_same(@get(slot - 1), name) { return slot - 1 }
    at = (at + 1) & mask
  }
}

// Returns the number that a name with this hash most likely has.
pub inline fn Names.guess(self, bits: u64) -> Size? {
  slot = Int(@slots[Int(bits >> 1) & (@slots.size - 1)])
  if slot == 0 { none } else { slot - 1 }
}

// Starts to load the memory that `find` will need first.
pub inline fn Names.prefetch(self, bits: u64) {
  @slots.prefetch(Int(bits >> 1) & (@slots.size - 1))
}

// Returns the name's number, which is the next one if it's new.
pub inline fn Names.add(edit self, name: [u8], bits: u64) -> Size {
  claim result < @all.size and @all[result] == name
  claim @all == if result < old @all.size { old @all } else { old @all + [name] }

  @find(name, bits) else @add_new(name, bits)
}

fn Names.add_new(edit self, name: [u8], bits: u64) -> Size {
  claim result == old @all.size and @all == old @all + [name]

  number = @count()

  // A second look is a mispredicted branch, so the table is kept sparse while that's cheap.
  if @slots.size < min(8 * number, 2 * number + (1 << 15)) {
    @slots = List.filled(2 * @slots.size, u32(0))
    for each in 0..number { @place(each, hash(@get(each))) }
  }

  @bytes.extend(name)
  @starts.push(@bytes.size)
  @all = proof_only(@all + [name])
  @place(number, bits)
  number
}

fn Names.place(edit self, number: Size, bits: u64) {
  mask = @slots.size - 1
  var at = Int(bits >> 1) & mask
  while @slots[at] != 0 { at = (at + 1) & mask }
  @slots[at] = u32(number + 1)
}
