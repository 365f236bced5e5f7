// Closes a register on all cores. Workers take turns to read a piece, close it while it's in their
// cache, and leave its rows for the one core that writes them, in order.
import io
import tasks
import ./cells { Flaw }
import ./closing { Closed, Closer, Plan }
import ./ids { Digest }
import ./pieces { Piece, Refusal, Source, Span }
import ./summary { Summary }
import ./totals { Origin, Totals }

// Deals out the register's pieces, and then the purchases.
pub type Dealer { source: Source, piece_bytes: Size, purchases: Deque<Piece>, dealt: Size = 0 }

pub locked port Pieces = Dealer { deal, read_again, changed }

pub type Turn = close(Size, Origin) | unread(Size, io.Error) | none_left

pub fn Dealer.new(take source: Source, piece_bytes: Size, take purchases: Deque<Piece>) -> Dealer {
  Dealer { source, piece_bytes, purchases }
}

fn Dealer.deal(edit self, edit piece: Piece) -> Turn {
  number = @dealt
  @dealt += 1
  is_held = @source.next(@piece_bytes, edit piece) catch e { return :unread(number, e) }
  if is_held { return :close(number, :held) }
  piece = @purchases.pop_front() else return :none_left
  :close(number, :bought)
}

fn Dealer.read_again(self, span: Span) -> List<u8> fails io.Error { @source.read_again(span) }

fn Dealer.changed(self) -> io.Error { @source.changed() }

pub data RepeatedId { id: Text }

RepeatedId is Shown {
  fn text(self) -> LogLine { "more than one asset has the id {@id}" }
}

// What the search for a repeated id found.
pub type Verdict = all_different | repeated(RepeatedId) | unread(io.Error)

// A failure waits its turn too, so that it's the file's first mistake that's reported.
pub type Outcome = closed(Closed) | refused(Refusal) | unread(io.Error) | finished(List<Totals>)

const row_buffer_freed = tasks.Notify.new()
const outcome_ready = tasks.Notify.new()

// A worker needs a spare buffer to start a piece, which limits how far ahead the workers can get.
pub type Exchange {
  workers: Size,
  spare: List<List<u8>> = [],
  waiting: Map<Int, Outcome> = Map(),
  next_number: Size = 0,
  totals: List<Totals> = [],           // of the workers that have finished
  digests: List<(Size, Digest)> = [],  // with their pieces' numbers
  verdict: Verdict? = none,
}

pub locked port Relay = Exchange {
  open,
  take_buffer,
  give_buffer,
  put,
  finish,
  next,
  put_verdict,
  take_verdict,
}

pub fn Exchange.new(workers: Size) -> Exchange { Exchange { workers } }

const buffers_per_worker = 3

// Lets the workers start.
fn Exchange.open(edit self) {
  @spare.grow_by(@workers * buffers_per_worker, [])
  row_buffer_freed.wake_all()
}

fn Exchange.take_buffer(edit self) -> List<u8>? { @spare.pop() }

fn Exchange.give_buffer(edit self, take buffer: List<u8>) {
  @spare.push(buffer)
  row_buffer_freed.wake_one()
}

fn Exchange.put(edit self, number: Size, take outcome: Outcome) {
  @waiting.put(number, outcome)
  if number == @next_number { outcome_ready.wake_all() }
}

// The last worker to finish gets all of the digests.
fn Exchange.finish(
  edit self,
  take sums: Totals,
  take digests: List<(Size, Digest)>,
) -> List<(Size, Digest)>? {
  @totals.push(sums)
  @digests.append(digests)
  outcome_ready.wake_all()
  if @totals.size == @workers { @digests.take() } else { none }
}

fn Exchange.put_verdict(edit self, take verdict: Verdict) {
  @verdict = verdict
  outcome_ready.wake_all()
}

fn Exchange.take_verdict(edit self) -> Verdict? { @verdict.take() }

fn Exchange.next(edit self) -> Outcome? {
  if @waiting.swap_remove(@next_number) is some(outcome) {
    @next_number += 1
    return outcome
  }

  if @totals.size == @workers { :finished(@totals.take()) } else { none }
}

pub fn work(plan: Plan) {
  var closer = Closer(plan), piece = Piece.empty(), digests = List<(Size, Digest)>()
  loop {
    :ok(buffer) = row_buffer_freed.wait_for_item(() => Relay.take_buffer()) else return
    match Pieces.deal(edit piece) {
      :close(number, origin) => {
        (closed, digest) = closer.close(plan, piece, origin, buffer) catch refusal {
          return Relay.put(number, :refused(refusal))
        }

        Relay.put(number, :closed(closed))
        digests.push((number, digest))
      }
      :unread(number, e) => return Relay.put(number, :unread(e))
      :none_left => {
        Relay.give_buffer(buffer)
        break
      }
    }
  }

  // The ids are checked while the writer goes on to the journal.
  if take Relay.finish(take closer.totals, digests) is some(all) {
    Relay.put_verdict(judge_ids(plan, all))
  }
}

fn judge_ids(plan: Plan, take numbered: List<(Size, Digest)>) -> Verdict {
  // A search that couldn't finish clears nothing.
  claim (result is :all_different) == (ids.first_repeat returned none)

  numbered.sort_by(it => it.0)
  var digests = List<Digest>()
  for (_, digest) in take numbered { digests.push(digest) }
  repeat = ids.first_repeat(
    edit digests,
    span => plan.ids_in(Pieces.read_again(span)),
  ) catch failure {
    return match failure {
      io.Error(e) => :unread(e)
      Flaw(_) | ids.Changed(_) => :unread(Pieces.changed())
    }
  }

  if repeat is some(id) { :repeated(RepeatedId { id: cells.value_of(id) }) } else { :all_different }
}

// Passes on all of the closed rows, in order.
pub fn collect<E>(plan: Plan, add: fn([u8]) fails E) -> Summary {
  Relay.open()
  var summary = Summary { is_applied: List.filled(plan.changes.count(), false) }
  loop {
    :ok(outcome) = outcome_ready.wait_for_item(() => Relay.next())
      else panic("only the writer's own failure cancels the cores")
    match take outcome {
      :closed(Closed { rows, findings }) => {
        add(rows)
        Relay.give_buffer(rows)
        summary.add(findings)
      }
      :refused(refusal) => fail refusal
      :unread(e) => fail e
      :finished(all) => {
        for sums in take all { summary.totals.add(sums) }
        return summary
      }
    }
  }
}

fn wait_for_verdict() -> Verdict {
  :ok(verdict) = outcome_ready.wait_for_item(() => Relay.take_verdict())
    else panic("only the writer's own failure cancels the cores")
  verdict
}

// Fails if two assets share an id. It has to follow `collect`.
pub fn check_ids() {
  claim succeeds == (wait_for_verdict returned :all_different)

  match wait_for_verdict() {
    :all_different => {}
    :repeated(repeated) => fail repeated
    :unread(e) => fail e
  }
}
