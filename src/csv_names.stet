// Writes departments and ids for people to read, in the totals and the journal.
import csv
import ./cells

const letters_and_digits = ascii_set_where(c => c is 'a'..='z' | 'A'..='Z' | '0'..='9')

// The csv library writes these names as they are: words of letters and digits, with one space,
// dash, point, slash or underscore between each two. It quotes a leading ID, which can confuse
// Excel.
pub fn is_simple(name: [u8]) -> Bool {
  var is_after_word = false
  for byte in name {
    is_in_word = letters_and_digits.has(byte)
    if not (is_in_word or (is_after_word and byte is ' ' | '-' | '.' | '/' | '_')) { return false }
    is_after_word = is_in_word
  }

  is_after_word and not name.starts_with("ID")
}

// Adds the cells `department` and `id`, with the commas on both sides of them. It's the csv library
// that keeps a name from running as a formula. For some names it quotes every cell in the row, and
// then the quotes that are next to those commas are added too. Both names are from `Row.cell`.
pub fn add_subject(edit out: List<u8>, department: [u8], id: [u8]) {
  if is_simple(department) and (id.is_empty() or is_simple(id)) {
    out.push(',')
    out.extend(department)
    out.push(',')
    out.extend(id)
    return out.push(',')
  }

  var writer = csv.Writer.for_people(',', line_ending: :lf)
  writer.write_row(["x", cells.value_of(department), cells.value_of(id), "x"])
  row = writer.take_text()
  margin = if row.starts_with("\"") { 2 } else { 1 }
  out.extend(row.bytes[margin..row.size - 1 - margin])
}
