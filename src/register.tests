const truck = "T1,Fleet,50000,5000.5,2026-03-31,60,declining,40,100.00,,2026-12"

fn asset_in(line: Str) -> Asset {
  var found = List<Asset>()
  cells.each_row("{line}\n", Column.all.size, row => found.push(read_asset(row, "2026-12")))
  found[0]
}

// Returns what's said about the truck's row, with one cell replaced.
fn refusal(column: Column, cell: Str) -> Text {
  var parts = truck.split(',').list()
  parts[Int(column)] = cell
  _ = asset_in(parts.join(",")) catch flaw { return flaw.message }
  "accepted"
}

test "a row is read, with or without quotes" {
  quoted = truck.split(',').map(cell => "\"{cell}\"").join(",")
  expect asset_in(each(Text(truck), quoted)) == Asset {
    cost: 50_000_00,
    salvage: 5_000_50,
    accumulated: 100_00,
    start: 2026 * 12 + 2,
    life: 60,
    method: :declining,
    rate: 40_00,
  }
}

test "each bad cell is named" {
  expect refusal(:id, "") == "id is blank"
  expect refusal(:department, `""`) == "department is blank"
  expect refusal(:cost, "-5") == `cost is "-5", but has to be an amount such as 1250.00`
  expect refusal(:salvage, "50000.01") == "salvage is more than cost"
  expect refusal(:start, "2026-02-29").starts_with("start is")
  expect refusal(:life, each("0", "", "1.5")).starts_with("life is")
  expect refusal(:method, "linear").starts_with("method is")
  expect refusal(:method, "digits") == `rate is "40", but has to be blank for the method digits`
  expect refusal(:rate, each("", "0", "0.01", "0.99", "1200.01")).starts_with("rate is")
  expect refusal(:rate, "1") == "accepted" and refusal(:rate, "1200") == "accepted"
  expect refusal(:accumulated, "").starts_with("accumulated is")
  expect refusal(:accumulated, "44999.51") == "accumulated is more than cost minus salvage"
  expect refusal(:accumulated, "44999.50") == "accepted"
}

test "a month can't be charged twice, or skipped" {
  expect refusal(:closed, each("2027-01", "2026-11")).starts_with("closed is")
  expect refusal(:closed, each("", `""`)).starts_with("closed is blank")
  expect asset_in(truck.replace("100.00,,2026-12", "0,,")).accumulated == 0
}

test "a header may have a byte-order mark, quotes and more columns" {
  header = Header.parse("\u{feff}\"a\",b,note\r\n", ["a", "b"])
  expect header.own_columns == ["note"] and header.ending() == "\r\n"
  expect Header.parse(each("", "b,a\n", "a\n", "a,b,note\r1,2,3\r"), ["a", "b"]) fails Flaw { .. }
}

fn header_refusal(line: [u8]) -> Text {
  _ = Header.parse(line, ["a", "b"]) catch flaw { return flaw.message }
  "accepted"
}

test "a header that begins as it should is refused for what's really wrong with it" {
  (line, message) = each(
    (concat(["a,b,Caf", [u8(0xe9)], "\n"]), "the text isn't UTF-8"),
    (concat(["a,b,27\"\n"]), "an unquoted cell contains a quote"),
    (concat(["a,b,\"c\"d\n"]), "there's text after a cell's closing quote"),
    (concat(["a,b,\"c\n"]), "a quote isn't closed"),
    (concat(["a,b\r1,2\r\n"]), "a carriage return outside quotes isn't followed by a line feed"),
  )

  expect header_refusal(line) == message
}
