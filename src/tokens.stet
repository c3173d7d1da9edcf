// The words that degree files and plans are made of. Each reader skips spaces and comments first,
// and fails with a `scan.ParseError` that points at the word that's wrong.
import scan { Scanner }
import ./credits { Credits, max_credits, parse_credits }

const word_bytes = ascii_set_where(c => c is 'a'..='z' | 'A'..='Z' | '0'..='9' | '_' | '-' | '&')
const number_bytes = ascii_set("0123456789.")

// A piece of the text, with the offset that an error about it should point at.
pub data Token { text: Text, offset: Size }

// Returns the text with LF for each CR LF or lone CR, since a Scanner ends its lines only at LF.
pub fn with_line_feeds(text: Str) -> Text { text.replace("\r\n", "\n").replace("\r", "\n") }

pub fn new(text: Str) -> Scanner {
  scan.new(text.trim_prefix("\u{feff}"), scan.Comments { line: "#" })
}

// Returns the offset at which the next token begins.
pub fn next_offset(edit input: Scanner) -> Size {
  _ = input.skip_to_token()
  input.offset()
}

pub fn eat_keyword(edit input: Scanner, keyword: Str) -> Bool {
  input.eat_keyword(keyword, word_bytes)
}

pub fn expect_keyword(edit input: Scanner, keyword: Str) {
  if not eat_keyword(edit input, keyword) { fail input.error("expected {keyword}") }
}

// `what` describes the word for the error, as in "a course code".
pub fn read_word(edit input: Scanner, what: Str) -> Token {
  offset = next_offset(edit input)
  text = input.eat_while(word_bytes)
  if text.is_empty() { fail input.error("expected {what}") }
  Token { text, offset }
}

// Returns the word that `read_word` would, or no text if there's none, without reading it.
pub fn peek_word(edit input: Scanner) -> Text {
  _ = input.skip_to_token()
  input.rest[..input.rest.skip(0, word_bytes)]
}

pub fn read_quoted(edit input: Scanner, what: Str) -> Token {
  offset = next_offset(edit input)
  if not input.eat("\"") { fail input.error("expected {what} in double quotes") }

  // The text is printed later, so it mustn't be able to forge a line of the checklist.
  text = input.eat_chars_while(c => c != '"' and not c.is_unsafe_to_print())
  if not input.eat("\"") { fail input.error("expected a closing double quote") }
  if text.is_blank() {
    fail input.error_at(offset, "expected {what} between the quotes")
  }

  Token { text, offset }
}

pub fn is_at_number(edit input: Scanner) -> Bool {
  input.skip_to_token() is some(byte) and byte.is_digit()
}

pub fn read_number(edit input: Scanner, what: Str) -> Token {
  offset = next_offset(edit input)
  text = input.eat_while(number_bytes)
  if text.is_empty() { fail input.error("expected {what}") }
  Token { text, offset }
}

pub fn to_credits(input: Scanner, number: Token) -> Credits {
  parse_credits(number.text) else fail input.error_at(
    number.offset,
    "credits go from 0 to {max_credits.with_commas()}, with at most two decimal places",
  )
}

pub fn to_count(input: Scanner, number: Token) -> Size {
  if number.text.to_int() is some(whole) and Size.of(whole) is some(count) { return count }
  fail input.error_at(number.offset, "expected a whole number of a sensible size")
}
