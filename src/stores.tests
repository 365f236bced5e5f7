import ./money

test "an amount is written as the plain version writes it" (cents: Cents, size: u8) {
  var out = [u8(0); 32]
  shorter = cents >> (size % 63)
  end = put_amount(edit out, 0, shorter)
  expect out[..end].utf8_lossy() == "{money.text(shorter)},"
  number_end = put_number(edit out, 0, shorter)
  expect out[..number_end].utf8_lossy() == "{shorter}"
}
