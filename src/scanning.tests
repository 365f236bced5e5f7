import random

// The starts of each row that was passed on, and then any flaw.
type Reading = (List<List<Int>>, Flaw?)

fn starts_of(row: Row, width: Size) -> List<Int> {
  List.filled_by(width, n => row.start_of(n)) + [row.end()]
}

fn expect_plain_rows(text: [u8], width: Size) {
  var fast: Reading = ([], none), plain: Reading = ([], none)
  each_row(text, width, row => fast.0.push(starts_of(row, width))) catch e { fast.1 = e }
  cells.each_row(text, width, row => plain.0.push(starts_of(row, width))) catch e { plain.1 = e }
  expect fast == plain
}

const good_cells = [
  "",
  "",
  "a",
  "é",
  "a longer cell",
  `""`,
  `"a,b"`,
  `""""`,
  "\"a\r\n\"\"b\"",
  `"a,"`,
  "\"a\r,\"",
  "\"a,\n\"",
  "\"a\n,\"\"\"",
]

fn any_rows(edit rng: random.Rng, width: Size, count: Int) -> Text {
  var text = ""
  (kinds, ending) = (1 + rng.below(good_cells.size), ["\n", "\r\n"][rng.below(2)])
  for _ in 0..count {
    text.add(List.filled_by(width, _ => Text(good_cells[rng.below(kinds)])).join(","))
    text.add(ending)
  }

  text
}

test "rows are found as the plain reader finds them, whatever is put among them" (
  seed: u64,
  count: u8,
) {
  var rng = random.new(seed)
  width = [2, 3, 12, 70][rng.below(4)]
  var text = any_rows(edit rng, width, Int(count) * 6 / width + 1).into_bytes()
  expect_plain_rows(text, width)
  for _ in 0..3 {
    text.insert(rng.below(text.size), [u8(','), '"', '"', '\n', '\r', 'x'][rng.below(6)])
    expect_plain_rows(text, width)
  }
}

test "quotes and line endings are read as the plain reader reads them, at each place in a block" {
  for size in 56..68 {
    for end in [`,"b"`, `,"b"c`, `,b"c"`, `,"b""c"`, ",\"b\"\r", ",\"b\"\rc", `,"b`, ",\n", ",,"] {
      expect_plain_rows("{"a".repeat(size)}{end}\nd,e\n", 2)
      expect_plain_rows("{"a".repeat(size)}{end}\nd,e\r\n", 2)
    }
  }
}

test "every short text is read as the plain reader reads it" {
  bytes: [u8; 4] = [',', '"', '\r', '\n']
  for code in 0..1 << 12 {
    text = List.filled_by(6, k => bytes[(code >> (2 * k)) & 3])
    expect_plain_rows(concat([text, "\n"]), 2)
    expect_plain_rows(concat([text, "\r\n"]), 2)
  }
}

test "ditto marks are refused, and cells that only look like them are read, across any blocks" {
  for size in 56..68 {
    for gap in [0, 1, 2, 58, 59, 60, 61, 62, 63, 64, 130] {
      (before, between) = ("a".repeat(size), "b".repeat(gap))
      for cell in ["\n{between},", "{between}\n\n,", "\n\"\"{between},"] {
        text = "c,d\n{before},\"{cell}\"\nd,e\n"
        expect each_row(text, 2, _ => {}) fails Flaw { at: 4, .. }
        expect_plain_rows(text, 2)
      }

      for rest in ["\n{between}\",\",", "\n{between},\"\"\",\"", "\n{between},b\",\""] {
        text = "c,d,e\n{before},\"{rest}\"\n"
        expect scan_regular_rows(text, 3, _ => {}) == text.size
      }
    }
  }
}

test "valid rows with one kind of ending never need the plain reader" (seed: u64) {
  var rng = random.new(seed)
  text = any_rows(edit rng, 12, 200)
  expect scan_regular_rows(text, 12, _ => {}) == text.size
}

test "a row may have more cells than are found at a time" {
  row = ",".repeat(2 * cells_at_once) + "\n"
  expect_plain_rows(row.repeat(3), each(2, 2 * cells_at_once + 1))
}
