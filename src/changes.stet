// The table of each asset's changes, in which closing looks up every id. src/gathering fills it.
import ./assets { Asset }
import ./cells
import ./change_rows { Step }
import ./effects { Action, Change, Effect, Objection }
import ./ids { Keys }
import ./names { Names }
import ./pieces { Refusal }

pub type Line = Int where it >= 1

const action_count = Action.all.size

// One asset's change, with the line that gives each action, or 0 if none does.
data Listed { change: Change = Change {}, lines: [Int; action_count] = [0; action_count] }

inline fn Listed.gives(self, action: Action) -> Bool { @lines[Int(action)] != 0 }

fn Listed.first_line(self) -> Int {
  @lines.filter(line => line != 0).min() else panic("an asset is only listed by a line")
}

// What a change asks for by this action.
spec fn step_in(change: Change, action: Action) -> Step? {
  match action {
    :buy => none
    :move => Step.move(try change.destination)
    :improve => Step.improve(change.improvement)
    :revise => Step.revise(change.new_life, change.new_salvage)
    :writedown => Step.writedown(change.writedown)
    :sell => Step.sell(try change.proceeds, change.part)
  }
}

inline fn Listed.with_step(self, line: Line, step: Step) -> Listed {
  // A step sets its own action's line and its own part of the change, and no other.
  claim every action: Action {
    is_own = action == step.action()
    result.lines[Int(action)] == (if is_own { line } else { @lines[Int(action)] })
      and step_in(result.change, action)
        == if is_own { some(step) } else { step_in(@change, action) }
  }

  var lines = @lines
  lines[Int(step.action())] = line
  change = match step {
    :move(destination) => Change { ..@change, destination }
    :improve(improvement) => Change { ..@change, improvement }
    :revise(new_life, new_salvage) => Change { ..@change, new_life, new_salvage }
    :writedown(writedown) => Change { ..@change, writedown }
    :sell(proceeds, part) => Change { ..@change, proceeds, part }
  }

  Listed { change, lines }
}

// Most assets have just one step, which takes a third of the memory.
type Stored = one(Line, Step) | several(Box<Listed>)

inline fn Stored.listed(self) -> Listed {
  match self {
    :one(line, step) => Listed {}.with_step(line, step)
    :several(all) => all.value
  }
}

// All but the purchases. Each asset that has any has a number, which is its id's in `ids`.
pub type Changes {
  pub file: Text = "",
  ids: Names = Names(),
  list: List<Stored> = [],
  destinations: Names = Names(),  // the moves' departments, as they're written

  // Each id sets three bits of one word, so that nearly every other id is ruled out by one load.
  filter: List<u64> = [0],
  pub bought_keys: Keys = Keys(),  // of the purchases' ids
}

pub fn Changes.new() -> Changes { Changes {} }

// Returns the number by which a move names this department.
pub fn Changes.add_destination(edit self, written: [u8]) -> Size {
  @destinations.add(written, names.hash(written))
}

// `bits` has to be the id's hash.
pub fn Changes.add(edit self, id: [u8], bits: u64, line: Line, step: Step) {
  // The step goes to this id's change, as what its action says, and never replaces another.
  claim if succeeds {
    any number in 0..@list.size {
      was = (old @list).get(number)?.listed() else Listed {}
      @ids.all.get(number) == id
        and (every other in 0..old @list.size {
          other == number or @list.get(other) == (old @list)[other]
        })
        and was.lines[Int(step.action())] == 0
        and @list[number].listed() == was.with_step(line, step)
    }
  }

  number = @ids.add(id, bits)
  if number == @list.size { return @list.push(:one(line, step)) }
  (listed, action) = (@list[number].listed(), step.action())
  if listed.gives(action) { fail @repeat(action, line) }
  @list[number] = :several(Box.of(listed.with_step(line, step)))
}

// Fails as `add` would, if an earlier row has given the asset this action.
pub fn Changes.check_not_given(self, id: [u8], action: Action, line: Line) {
  number = @ids.find(id, names.hash(id)) else return
  if @list[number].listed().gives(action) { fail @repeat(action, line) }
}

fn Changes.repeat(self, action: Action, line: Line) -> Refusal {
  Refusal { file: @file, line, message: "this asset is {action.done} twice" }
}

inline fn filter_word(bits: u64, size: Size) -> Size { Int(bits.mul_high(u64(size))) }

inline fn filter_bits(bits: u64) -> u64 {
  (u64(1) << Int(bits & 63))
    | (u64(1) << Int((bits >> 6) & 63))
    | (u64(1) << Int((bits >> 12) & 63))
}

// Has to follow the last `add`.
pub fn Changes.fill_filter(edit self) {
  @filter = List.filled(@list.size / 4 + 1, u64(0))
  for number in 0..@list.size {
    bits = names.hash(@ids.get(number))
    @filter[filter_word(bits, @filter.size)] |= filter_bits(bits)
  }
}

pub inline fn Changes.prefetch(self, bits: u64) {
  @filter.prefetch(filter_word(bits, @filter.size))
}

// Is false for nearly every hash of an id that has no change, and for no other.
pub inline fn Changes.may_have(self, bits: u64) -> Bool {
  filter_bits(bits) & ~@filter[filter_word(bits, @filter.size)] == 0
}

pub inline fn Changes.prefetch_change(self, bits: u64) { @ids.prefetch(bits) }

pub spec fn Changes.has_at(self, number: Int, id: [u8], change: Change) -> Bool {
  0 <= number < @list.size
    and @ids.all.get(number) == id
    and @list[number].listed().change == change
}

pub spec fn Changes.has(self, id: [u8], change: Change) -> Bool {
  any number in 0..@list.size { @has_at(number, id, change) }
}

// Returns the number of the asset's change. `bits` has to be the id's hash.
pub inline fn Changes.find(self, id: [u8], bits: u64) -> Size? { @ids.find(id, bits) }

inline fn Changes.get(self, number: Size) -> Change { @list[number].listed().change }

pub spec fn Changes.written_destination(self, change: Change) -> [u8]? {
  @destinations.all.get(try change.destination)
}

// The department that a change moves its asset to, with any quotes around it.
pub inline fn Changes.destination(self, change: Change) -> [u8]? {
  claim result == @written_destination(change)

  @destinations.get(try change.destination)
}

spec fn Changes.allows(self, change: Change, asset: Asset, department: [u8]) -> Bool {
  if @written_destination(change) is some(written) and cells.inside_quotes(written) == department {
    return false
  }

  change.objection(asset) is none
}

// `department` is the one that the asset is in, from `Row.cell`.
pub fn Changes.apply(self, number: Size, asset: Asset, department: [u8]) -> Effect {
  // A change is refused just when it moves the asset nowhere, or another of its steps can't be
  // taken.
  claim number < @list.size and succeeds == @allows(@get(number), asset, department)

  change = @get(number)
  if @destination(change) is some(written) and cells.without_quotes(written) == department {
    fail Objection.already_there
  }

  change.apply(asset)
}

pub fn Changes.count(self) -> Size { @list.size }

// `is_applied` says for each change whether its asset was found and could have it. `objections`
// says why not, by the change's number, for those that were found.
pub fn Changes.check_applied(self, is_applied: [Bool], objections: [(Size, Objection)]) {
  claim succeeds == every is_done in is_applied { is_done }

  number = is_applied.find(false) else return
  listed = @list[number].listed()
  if objections.first_where(each => each.0 == number) is some((_, objection)) {
    line = listed.lines[Int(objection.action)]
    fail Refusal { file: @file, line, message: objection.message }
  }

  message = "no asset has the id \"{cells.value_of(@ids.get(number))}\""
  fail Refusal { file: @file, line: listed.first_line(), message }
}
