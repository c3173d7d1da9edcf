// Credits are exact to a hundredth, so that halves and quarters add up.

// This is far above any real degree. It keeps every sum of credits from overflowing.
pub const max_credits = 10_000

type Hundredths = Decimal(2)
pub type Credits = Hundredths where 0 <= it <= 10_000

pub fn parse_credits(text: Str) -> Credits? { Credits.of(try Hundredths.read(text)) }

// Writes a number of hundredths as people write credits, such as "3" or "7.5".
pub fn credits_text(hundredths: Int) -> Text {
  Hundredths.units(hundredths).text().without_trailing_zeros()
}

expect [0, 25, 750, 12_000].map(credits_text) == ["0", "0.25", "7.5", "120"]
