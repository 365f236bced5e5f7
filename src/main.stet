// depreciate REGISTER --month YYYY-MM --out FOLDER [--changes FILE] [--whole]
import cli
import cores
import error
import file_trees
import io
import system
import time
import ./assets { Month, Rounding }
import ./change_rows
import ./changes
import ./closing { Plan }
import ./flushing
import ./gathering { Gathered, Part }
import ./journal { Journal }
import ./money
import ./pieces { Piece, Refusal, Source }
import ./register { Header }
import ./relay { Pieces, Relay, RepeatedId }
import ./summary { Summary }

// Charges a month's depreciation, and writes the results to a new folder.
data Options {
  register: cli.File,     // the assets, as CSV
  month: time.YearMonth,  // the month to close, such as 2027-01
  out: cli.File,          // the folder to create
  changes: cli.File?,     // the month's purchases, sales and other changes, as CSV
  whole: Bool,            // round each asset's charge to whole units, instead of cents
  plain: Bool,            // compute the charges without SIMD, to compare
}

Options is cli.Cli {
  register as "REGISTER", month as "--month MONTH", out as "--out FOLDER"
}

// A piece and all that's made from it fit in one core's cache.
const usual_piece_bytes = 1 << 18
const pieces_per_sync = 16

fn read_changes(path: Path, register_header: Header, month: Month, piece_bytes: Size) -> Gathered {
  var source = Source.open(path)
  line = source.first_row()
  header = change_rows.parse_header(line.text, register_header) catch flaw {
    fail line.refusal(flaw)
  }

  (gathered, _) = cores.fold_stream(
    source,
    (edit rest) => {
      var piece = Piece.empty()
      if rest.next(piece_bytes, edit piece) { piece } else { none }
    },
    :in_order,
    Gathered(),
    piece => Part.parse(piece, header, register_header, month),
    (edit all, take part) => all.add(part),
  )

  gathered
}

fn save_results(out: Path, plan: Plan, piece_bytes: Size) {
  // The folder appears whole or not at all, and never replaces one that's there.
  tree_options = system.TreeOptions { max_total_bytes: Size.largest(), mode: 0o666 }
  var summary = Summary {}
  file_trees.save_tree_with(out, tree_options, (edit folder) => {
    flushing.while_filling(out, pieces_per_sync * piece_bytes, () => {
      // Filling the folder only succeeds if the ids and the changes have passed their checks.
      claim if succeeds {
        relay.check_ids returned _ and changes.Changes.check_applied returned _
      }

      flushing.add_file(edit folder, "register.csv", piece_bytes, add => {
        add(plan.header.line)
        summary = relay.collect(plan, add)
      })

      folder.add_file("departments.csv", add => add(summary.totals.to_csv()))
      flushing.add_file(edit folder, "journal.csv", piece_bytes, add => {
        var entries = Journal(plan.month.last_day())
        summary.write_journal(edit entries, add)
      })

      // These mistakes only show once every piece is in.
      relay.check_ids()
      plan.changes.check_applied(summary.is_applied, summary.objections)
    })
  })

  all = summary.totals.overall()
  held = all.assets.with_noun("asset", "assets")
  Console.print("{plan.month}: charged {money.text(all.charged)} on {held}")
}

fn run(options: Options, piece_bytes: Size, workers: Size) {
  var source = Source.open(options.register.path())
  line = source.first_row()
  header = Header.parse(line.text, register.column_names()) catch flaw { fail line.refusal(flaw) }
  gathered = if options.changes is some(file) {
    read_changes(file.path(), header, register.month_number(options.month), piece_bytes)
  } else {
    Gathered()
  }

  (given, purchases) = gathered.finish()
  rounding: Rounding = if options.whole { :unit } else { :cent }
  plan = Plan { month: options.month, rounding, header, changes: given, is_plain: options.plain }
  out = options.out.path()
  with Pieces = relay.Dealer(source, piece_bytes, purchases), Relay = relay.Exchange(workers) {
    cores.each(1 + workers, core => {
      if core == 0 { save_results(out, plan, piece_bytes) } else { relay.work(plan) }
    })
  }
}

// The error may name one of the results, which would pass for an input of the same name. So the
// name is left out, unless it's that of a leftover that the user has to remove.
fn why_unsaved(failure: error.Error) -> LogLine {
  if system.fs_error_of(failure) is some(reason) { return "{reason}" }
  if failure.cause is :denied { failure.detail() } else { failure.reason }
}

// The tests pass a small size and several workers, so that a short file is shared among them.
fn command(piece_bytes: Size, workers: Size) -> u8 {
  options = cli.read<Options>("depreciate", reject_repeats: true) catch e { return cli.report(e) }
  run(options, piece_bytes, workers) catch failure {
    return match failure {
      Refusal(refusal) => io.report(1, "depreciate: {refusal}")
      RepeatedId(repeated) => io.report(1, "depreciate: {repeated}")
      io.Error(unread) => io.report(2, "depreciate: {unread}")
      error.Error(unsaved) => {
        out = system.unquoted_line("\"{options.out.text()}\"")
        io.report(3, "depreciate: can't save {out}: {why_unsaved(unsaved)}")
      }
    }
  }

  0
}

// One core is left for the writer.
fn main() -> u8 {
  command(usual_piece_bytes, workers: max(cores.count() - 1, 1))
}
