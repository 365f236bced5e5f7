expect parse("12") == 12_00
expect parse("12.5") == 12_50
expect parse("0.05") == 5
expect parse("92233720368547758.07") == Int.max_value()
expect text(i128(Int.max_value()) * 10) == "922337203685477580.70"

test "anything but a plain amount is refused" {
  bad = each(
    "",
    ".",
    "1.",
    ".50",
    "-1",
    "+1",
    " 1",
    "1.234",
    "1,000",
    "1_000",
    "1e3",
    "1..5",
    "1.-5",
  )
  expect parse(bad) is none
  expect parse(each("92233720368547758.08", "92233720368547759", "99999999999999999999")) is none
}

type Amount = Int where it >= 0

test "an amount is written as a Decimal is, and reads back" (hundredths: Amount) {
  expect text(hundredths) == Reference.units(hundredths).text()
  expect parse(text(hundredths)) == hundredths
}

type Reference = Decimal(2)
