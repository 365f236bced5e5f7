import csv
import ./tokens { Token, joined }

fn rows_of(text: [u8], width: Size = 2) -> List<List<Text>> {
  var rows = List<List<Text>>()
  each_row(text, width, row => rows.push(List.filled_by(width, n => value_of(row.cell(n)))))
  rows
}

test "quotes, CR LF and blank lines" {
  expect rows_of("a,b\r\n\n\r\n\"c,\"\"\n\",\n") == [["a", "b"], ["c,\"\n", ""]]
  expect rows_of("").is_empty()
}

test "a flaw says where it is" {
  expect rows_of("a,b\nc\n") fails Flaw { at: 4, message: "expected 2 cells, but found 1" }
  expect rows_of("a,b,c,d\n") fails Flaw { at: 0, message: "expected 2 cells, but found 4" }
  expect rows_of("a,b\n\"c,d\n") fails Flaw { at: 4, message: "a quote is never closed" }
  expect rows_of("a,27\" screen\nb,24\"\n") fails Flaw { at: 4, .. }
  expect rows_of("a,\"b\"c\n") fails Flaw { at: 4, .. }
  expect rows_of(['a', ',', 0xe9, '\n']) fails Flaw { at: 2, message: "the text isn't UTF-8" }
}

// Two ditto marks on different lines make such a cell.
fn hides_row(row: [Text]) -> Bool { row.any(cell => cell.contains("\n") and cell.ends_with(",")) }

test "any text is read or refused as the csv library would, unless it hides a row" (
  tokens: List<Token>,
) {
  text = joined(tokens) + "\n"
  expected = csv.rows(text, ',') catch _ { [["refused"]] }
  if expected.all(row => row.size == 2 and not hides_row(row)) {
    expect rows_of(text) == expected
  } else {
    expect rows_of(text) fails Flaw { .. }
  }
}

test "what the csv library writes is read back, wherever it's cut" (
  pairs: List<(List<Token>, List<Token>)>,
  cut: u16,
) {
  rows: List<List<Text>> = pairs.map(((left, right)) => [joined(left), joined(right)])
  var text = "", ends = List<Int>()
  for row in rows {
    csv.add_exact_row(edit text, row, ',')
    ends.push(text.size)
  }

  if rows.find_where(row => hides_row(row)) is some(index) {
    start = if index == 0 { 0 } else { ends[index - 1] }
    expect rows_of(text) fails Flaw { at: start, .. }
  } else {
    expect rows_of(text) == rows
  }

  size = Int(cut) % (text.size + 1)
  expect end_of_last_row(text.bytes[..size]) == ends.filter(end => end <= size).max()
}
