// Fits a report's lines to a terminal.
import unicode
import unicode/wrapping

const width = 80

// However deep the indent, text gets this many columns.
const min_text_width = 30

// Returns `lead` and then `text`, wrapped so that its later lines begin under its first.
pub fn hanging(lead: Str, text: Str) -> Text {
  indent = unicode.display_width(lead)
  room = F64(max(width - indent, min_text_width))
  rows = wrapping.at_spaces(text, room, word => F64(unicode.display_width(word)))
  "{lead}{rows.join("\n{" ".repeat(indent)}")}\n"
}

expect hanging("[x] ", "word ".repeat(16)) == "[x] {"word ".repeat(14)}word\n    word\n"

// Joins items as a sentence would, as in "A, B and C".
pub fn listed(items: [Text], last_word: Str = "and") -> Text {
  if items.size < 2 { return items.join("") }
  "{items[..items.size - 1].join(", ")} {last_word} {items[items.size - 1]}"
}

expect listed(["A"]) == "A" and listed(["A", "B", "C"], "or") == "A, B or C"
