import csv

table Token  | text: Str {
  letter     | "a"
  small_id   | "id"
  digit      | "1"
  id         | "ID"
  accent     | "é"
  space      | " "
  minus      | "-"
  plus       | "+"
  equals     | "="
  at_sign    | "@"
  ampersand  | "&"
  point      | "."
  slash      | "/"
  underscore | "_"
  comma      | ","
  semicolon  | ";"
  quote      | "\""
  tab        | "\t"
  line_feed  | "\n"
}

fn expect_library_row(department: Str, id: Str) {
  var expected = csv.Writer.for_people(',', line_ending: :lf)
  expected.write_row(["1", "2027-01-31", "sale", department, id, "Accounts receivable", "0.05", ""])
  expected.write_row(["1", "2027-01-31", "sale", department, id, "Gain on sale", "", "0.05"])

  var out = Journal(time.Date.parse("2027-01-31") else panic("it's a date")), subject = List<u8>()
  out.drain(_ => {})
  add_subject(edit subject, department.replace(`"`, `""`), id.replace(`"`, `""`))
  named = Subject { cells: subject, department: proof_only([]) }
  out.add(Entry.sale(0, 0, 5), named, named)
  text = expected.take_text()
  out.drain(lines => { expect lines.utf8_lossy() == text })
}

test "any names are written as the csv library would write their rows" (
  department: List<Token>,
  id: List<Token>,
) {
  expect_library_row(department.map(it => it.text).join(""), id.map(it => it.text).join(""))
}

test "every name of three tokens is written as the csv library would write it" {
  for first in Token.all {
    for second in Token.all {
      for third in Token.all {
        name = "{first.text}{second.text}{third.text}"
        expect_library_row(name, "A1")
        expect_library_row("Fleet", name)
      }
    }
  }
}

test "simple names that a spreadsheet might misread are written as the csv library would" {
  for name in ["1-2", "1/2", "1.5", "1 234", "1e5", "007", "TRUE", "sep", "MAR-12", "a-1 b_c.d/e"] {
    expect csv_names.is_simple(name)
    expect_library_row(name, name)
  }
}
