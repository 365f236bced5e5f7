pub fn header_with(first: [Text], own: Str) -> Header { Header.parse(first.join(",") + own, first) }

test "the changes' own columns have to be the register's" {
  register_header = header_with(register.column_names(), ",note")
  line = column_names().join(",")
  expect parse_header(line, register_header).width == 10
  expect parse_header("{line},note", register_header).width == 11
  expect parse_header("{line},color", register_header) fails Flaw { .. }
}
