// What the tests of reading CSV generate their text from.

pub table Token | text: Str {
  letter        | "é"
  long          | "a run of text that's nearly as long as a block of 64 bytes is"
  comma         | ","
  quote         | "\""
  line_feed     | "\n"
  crlf          | "\r\n"
  cr            | "\r"
}

pub fn joined(tokens: [Token]) -> Text { tokens.map(token => token.text).join("") }
