// Generates registers and changes for January 2027, in every form that the formats allow.
import random
import time
import ./money

pub data Sample { register: List<u8>, changes: List<u8> }

const departments = [
  "IT",
  "Fleet",
  "Engineering North",
  "R&D - west",
  "Plant, north",
  "The \"lab\"",
  "Büro",
  "=1+1",
  "ID",
  "a name that is 31 bytes long, 1",
  "a name that is 32 bytes long, 12",
  "a name that is 32 bytes long, 123",
  "a name that is 32 bytes long, 124",
  "IT\u{0}",
]

const notes = ["", "Desk", "Café", "Truck, red", "27\"", "two\r\nlines"]

// With `odd` at 0, cells are written as a program would write them. At 1, none of them is.
type Maker { rng: random.Rng, odd: Int, own_columns: Size, ending: Text }

fn Maker.is_odd(edit self) -> Bool { @odd > 0 and @rng.below(@odd) == 0 }

fn Maker.pick(edit self, choices: [Str]) -> Text { choices[@rng.below(choices.size)] }

fn Maker.row(edit self, values: [Text]) -> Text {
  var written = List<Text>()
  for value in values {
    needs_quotes = value.bytes.any(byte => byte is ',' | '"' | '\n')
    written.push(if needs_quotes or @is_odd() { "\"{value.replace(`"`, `""`)}\"" } else { value })
  }

  written.join(",") + if @is_odd() { @pick(["\n", "\r\n", "\n\r\n"]) } else { copy @ending }
}

// Every number of digits is about as likely as any other.
fn Maker.cents(edit self) -> Int {
  @rng.below(10.pow(@rng.below(if @is_odd() { 19 } else { 11 })))
}

// The limit itself is likely.
fn Maker.up_to(edit self, most: Int) -> Int {
  if @rng.below(4) == 0 { most } else { @rng.below(most + 1) }
}

fn Maker.amount(edit self, cents: Int) -> Text {
  text = money.text(cents)
  short = if @rng.below(2) == 0 { text.trim_suffix("0").trim_suffix(".0") } else { text[..] }
  if @is_odd() { "00{short}" } else { short }
}

fn Maker.life(edit self) -> Text {
  if @is_odd() { "0{1 + @cents()}" } else { "{1 + @rng.below(240)}" }
}

// What an asset's changes have to allow for.
data Standing { department: Text, cost: Int, salvage: Int, accumulated: Int = 0 }

// The life that ends in January 2027, which may be less than a month.
fn life_to_january(start: Str) -> Int {
  date = time.Date.parse(start) else panic("the starts are dates")
  12 * (2027 - date.year) + 2 - date.month
}

// Returns the cells from `id` to `rate` too.
fn Maker.terms(edit self, id: Str, may_have_ended: Bool) -> (List<Text>, Standing) {
  cost = @cents()
  salvage = min(@cents(), cost)
  start = if @is_odd() {
    @pick(["2024-02-29", "0001-01-01", "9999-12-31"])
  } else {
    "{2015 + @rng.below(13)}-{(1 + @rng.below(12)).zero_pad(2)}-{(1 + @rng.below(28)).zero_pad(2)}"
  }

  var life = @life()
  if not may_have_ended and life.to_int() is some(months) and months < life_to_january(start) {
    life = "{life_to_january(start) + @rng.below(3)}"
  }

  method = @pick(["straight", "declining", "switched", "digits"])
  rates = ["1", "5", "12.5", "40", "66.67", "1200.00"]
  rate = if method == "declining" or method == "switched" { @pick(rates) } else { "" }
  department = @pick(departments)
  cells: List<Text> = [id, department, @amount(cost), @amount(salvage), start, life, method, rate]
  (cells, Standing { department, cost, salvage })
}

// Returns the row for an action, up to `proceeds`, or none if there's no room for it. If it
// `is_wrong`, it goes a cent too far, or moves the asset nowhere.
fn Maker.change(
  edit self,
  action: Str,
  id: Str,
  edit asset: Standing,
  is_wrong: Bool,
) -> List<Text>? {
  var department = "", cost = "", salvage = "", life = "", proceeds = ""
  if action == "move" {
    department = if is_wrong { asset.department } else { @pick(departments) }
    if department == asset.department and not is_wrong { department.add(", new".repeat(40)) }
  } else if action == "improve" {
    cents = if is_wrong { Int.max_value() - max(asset.cost - 1, 0) } else { 1 + @cents() }
    cost = @amount(cents)
    if not is_wrong { asset.cost += cents }
  } else if action == "revise" {
    if @rng.below(2) == 0 { life = @life() }
    if life.is_empty() or @rng.below(2) == 0 {
      book_value = asset.cost - asset.accumulated
      asset.salvage = @up_to(book_value)
      salvage = @amount(if is_wrong { book_value + 1 } else { asset.salvage })
    }
  } else if action == "writedown" {
    most = asset.cost - asset.accumulated - asset.salvage
    cents = if is_wrong { most + 1 } else { @up_to(most) }
    if cents == 0 { return none }
    cost = @amount(cents)
    if not is_wrong { asset.accumulated += cents }
  } else {
    // Selling half makes half a cent likely.
    part = [0, asset.cost / 2, @up_to(asset.cost)][@rng.below(3)]
    if is_wrong or part > 0 {
      cost = @amount(if is_wrong { asset.cost + 1 } else { part })
    }

    proceeds = @amount(@cents())
  }

  [action, id, department, cost, salvage, "", life, "", "", proceeds]
}

fn Maker.notes(edit self, count: Size) -> List<Text> {
  List.filled_by(count, _ => @pick(notes).repeat(if @is_odd() { 30 } else { 1 }))
}

// Ids may be in order, in order twice over, in no order, or alike in their last bytes.
fn id_of(style: Int, number: Int) -> Text {
  match style {
    0 => "FA-{number.zero_pad(8)}"
    1 => "A{number}"
    2 => "A{number % 20 * 100 + number / 20}"
    3 => "{number * 7919 % 100_003}"
    else => "\"{number}\", in an id that's longer than 32 bytes"
  }
}

// If the sample `is_wrong`, it has one mistake or so, though a damaged byte may do no harm.
pub fn generate(seed: u64, count: Size, is_wrong: Bool) -> Sample {
  var rng = random.new(seed)
  var maker = Maker {
    odd: [0, 0, 40, 3][rng.below(4)],
    own_columns: rng.below(3),
    ending: ["\n", "\r\n"][rng.below(2)],
    rng: random.new(seed +% 1),
  }

  own = ["", ",note", ",note,place"][maker.own_columns]
  change_notes = maker.own_columns * rng.below(2)
  terms = "id,department,cost,salvage,start,life,method,rate"
  var held = "{terms},accumulated,charge,closed{own}{maker.ending}"
  var changes = "action,{terms},proceeds{if change_notes > 0 { own } else { "" }}\n"

  (style, mistake) = (rng.below(5), if is_wrong { rng.below(10) } else { -1 })
  (wrong_row, buys_last) = (rng.below(count + 1), rng.below(2) == 0)
  for number in 0..count {
    id = id_of(style, if mistake == 0 and number == wrong_row { rng.below(count) } else { number })
    is_bought = if buys_last { number >= count * 3 / 4 } else { rng.below(4) == 0 }
    may_have_ended = not is_bought or (mistake == 9 and number >= wrong_row)
    var (cells, asset) = maker.terms(id, may_have_ended)
    if is_bought {
      changes.add(maker.row([["buy"], cells, [""], maker.notes(change_notes)].flatten()))
    } else if mistake != 1 or number != wrong_row {
      closed = maker.pick(["2026-12", "2026-12", ""])
      is_charged = not closed.is_empty() or (mistake == 6 and number >= wrong_row)
      if is_charged {
        asset.accumulated = rng.below(asset.cost - asset.salvage + 1)
      }

      charged: List<Text> = [maker.amount(asset.accumulated), "1.00", closed]
      held.add(maker.row(cells + charged + maker.notes(maker.own_columns)))
    }

    // An asset's changes are made in the order that they apply, and listed in any.
    var rows = List<Text>()
    for _ in 0..if mistake == 2 and number == wrong_row { 4 } else { 1 } {
      for action in ["move", "improve", "revise", "writedown", "sell"] {
        if rng.below(if number == wrong_row or number % 8 == 0 { 2 } else { 6 }) != 0 { continue }
        goes_too_far = mistake is 7 | 8 and number >= wrong_row and rng.below(3) == 0
        change = maker.change(action, id, edit asset, goes_too_far) else continue
        rows.push(maker.row(change + maker.notes(change_notes)))
      }
    }

    rng.shuffle(edit rows)
    changes.add(rows.join(""))
  }

  var sample = Sample { register: held.into_bytes(), changes: changes.into_bytes() }
  if mistake is 3 | 4 { damage(edit sample.register, edit rng) }
  if mistake == 5 { damage(edit sample.changes, edit rng) }
  sample
}

// The header stays, and so does the last line feed.
fn damage(edit file: List<u8>, edit rng: random.Rng) {
  first = file.find_or_end('\n') + 1
  if file.size - first < 2 { return }
  at = first + rng.below(file.size - first - 1)
  bytes: [u8; 11] = ['"', ' ', ',', '\n', '\r', '.', '-', '0', '9', ':', 0xff]
  if rng.below(6) == 0 { _ = file.remove(at) } else { file[at] = bytes[rng.below(bytes.size)] }
}
