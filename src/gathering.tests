import ./change_rows { column_names, header_with }

// The month is 2027-01, and the register has one column of its own.
fn gather(rows: Str, own: Str = "") -> (Changes, Deque<Piece>) {
  piece = Piece("changes", 2, "{rows}\n".bytes)
  register_header = header_with(register.column_names(), ",note")
  var gathered = Gathered()
  gathered.add(Part.parse(piece, header_with(column_names(), own), register_header, 2027 * 12))
  gathered.finish()
}

pub fn changes_in(rows: Str) -> Changes { gather(rows).0 }

fn purchases_in(rows: Str, own: Str = "") -> Text { gather(rows, own).1[0].text.utf8_lossy() }

fn refusal(rows: Str) -> Text {
  _ = changes_in(rows) catch Refusal(e) { return "{e.line}: {e.message}" }
  "accepted"
}

const desk = "D1,Office,1200,0,2027-01-05,24,straight,"

test "a purchase becomes a row of the register, with its own cells or blank ones" {
  expect purchases_in("buy,{desk},") == "{desk},0,,,\n"
  expect purchases_in("buy,{desk},,oak", ",note") == "{desk},0,,,oak\n"
}

test "each mistake is named, with its line" {
  expect refusal("scrap,A,,,,,,,,")
    == `2: action is "scrap", but has to be buy, move, improve, revise, writedown or sell`
  expect refusal("sell,A,,,,,,,,").starts_with("2: proceeds is")
  expect refusal("sell,A,,5,,,,,,").starts_with("2: proceeds is")
  expect refusal("sell,A,,0,,,,,,5") == `2: cost is "0", but has to be more than zero`
  expect refusal("sell,A,,1,,,,,,1\nsell,A,,1,,,,,,1") == "3: this asset is sold twice"
  expect refusal("revise,A,,,,,0,,,").starts_with("2: life is")
  expect refusal("revise,A,,900,,,6,,,") == `2: cost is "900", but has to be blank for revise`
  expect refusal("buy,{desk},5") == `2: proceeds is "5", but has to be blank for buy`
  expect refusal("buy,D1,Office,1,2,2027-01-05,24,straight,,") == "2: salvage is more than cost"
  expect refusal("sell,A,,,,,,,,1\nsell,A,,,,,,,,1") == "3: this asset is sold twice"
  expect refusal("sell,A,,,,,,,,1\nsell,A,,,,,,,,x") == "3: this asset is sold twice"
  expect refusal("revise,A,,,,,6,,,\nrevise,A,,,,,7,,,") == "3: this asset is revised twice"
  expect refusal("revise,A,,,,,,,,") == "2: life is blank, and so is salvage"
  expect refusal("revise,A,,,-1,,,,,").starts_with("2: salvage is")
  expect refusal("revise,A,,,,,6,,,\nrevise,A,,,1,,,,,") == "3: this asset is revised twice"
  expect refusal("move,A,{each("", `""`)},,,,,,,") == "2: department is blank"
  expect refusal("move,A,Lab,5,,,,,,") == `2: cost is "5", but has to be blank for move`
  expect refusal("move,A,Plant,,,,,,,\nmove,A,Office,,,,,,,") == "3: this asset is moved twice"
  expect refusal("improve,A,,,,,,,,").starts_with("2: cost is")
  expect refusal("improve,A,,0.00,,,,,,") == `2: cost is "0.00", but has to be more than zero`
  expect refusal("improve,A,,5,,,6,,,") == `2: life is "6", but has to be blank for improve`
  expect refusal("improve,A,,5,,,,,,\nimprove,A,,5,,,,,,") == "3: this asset is improved twice"
  expect refusal("writedown,A,,0,,,,,,") == `2: cost is "0", but has to be more than zero`
  expect refusal("writedown,A,,5,,,,,,5") == `2: proceeds is "5", but has to be blank for writedown`
  expect refusal("writedown,A,,5,,,,,,\n".repeat(2)) == "3: this asset is written down twice"
}

test "a purchase's life may end this month, or however long after" {
  expect refusal("buy,V,Fleet,30000,0,2022-01-31,60,straight,,").starts_with("2: start is")
  expect refusal("buy,V,Fleet,30000,0,2022-02-01,60,straight,,") == "accepted"
  expect refusal("buy,V,Fleet,30000,0,9999-12-31,{Int.max_value()},straight,,") == "accepted"
}

test "a stray space is named as that, whatever the action" {
  action = each(Action.all).name
  expect refusal("{action},{each("A ", `"A "`)},,,,,,,,")
    == `2: id is "A ", but may not begin or end with a space`
  expect refusal("{action},A, Ops,,,,,,,")
    == `2: department is " Ops", but may not begin or end with a space`
}
