// The words, numbers and comments that plot files and rule files have in common.
import scan { Scanner }

const word_bytes = ascii_set_where(c => c is 'a'..='z' | 'A'..='Z' | '0'..='9' | '_' | '.')
const number_bytes = ascii_set("0123456789.")

// An editor on Windows may begin a file with a byte-order mark.
pub fn scanner(text: Str) -> Scanner {
  scan.new(text.trim_prefix("\u{feff}"), scan.Comments { line: "#" })
}

// Skips to the next token, and returns where it is, for an error message.
pub fn next_offset(edit input: Scanner) -> Size {
  _ = input.skip_to_token()
  input.offset()
}

pub fn eat_keyword(edit input: Scanner, keyword: Str) -> Bool {
  input.eat_keyword(keyword, word_bytes)
}

pub fn expect_keyword(edit input: Scanner, keyword: Str) {
  if not eat_keyword(edit input, keyword) { fail input.error("expected `{keyword}`") }
}

// Reads a word, and returns what `lookup` makes of it. Fails if that's none.
pub fn read_word<T>(edit input: Scanner, expected: Str, lookup: fn(Str) -> T?) -> T {
  start = next_offset(edit input)
  word = input.eat_while(word_bytes)
  lookup(word) else fail unexpected(input, start, expected, word)
}

pub fn read_name(edit input: Scanner, expected: Str) -> Text {
  read_word<Text>(edit input, expected, word => if word.is_empty() { none } else { word })
}

// Reads digits and a decimal point, and returns what `convert` makes of them. Fails if that's none.
pub fn read_number<T>(edit input: Scanner, expected: Str, convert: fn(Str) -> T?) -> T {
  start = next_offset(edit input)
  digits = input.eat_while(number_bytes)
  convert(digits) else fail unexpected(input, start, expected, digits)
}

fn unexpected(input: Scanner, start: Size, expected: Str, found: Str) -> scan.ParseError {
  instead = if found.is_empty() { "" } else { ", but found `{found}`" }
  input.error_at(start, "expected {expected}{instead}")
}

// Brackets may go this deep, which keeps reading them within the stack.
pub const max_nesting = 200
