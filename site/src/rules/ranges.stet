// The ranges of numbers that a measurement's traits are, and how one is written.
import json { Json }
import unicode

// Numbers are counted in ten-thousandths. A trait has up to three decimals, and the key's cut
// halfway between two traits can need a fourth.
const one = 10_000
const thousandth = 10
pub const largest = 1_000_000 * one - thousandth

pub type Amount = Int where 0 <= it <= largest

// Both ends are in the range. With no `high`, it's "at least `low`".
pub data Range is Json { low: Amount, high: Amount? = none } where low <= (high else largest)

pub fn Range.exactly(number: Amount) -> Range { Range { low: number, high: number } }

// The largest number in the range.
pub fn Range.top(self) -> Amount { @high else largest }

pub spec fn Range.has(self, number: Int) -> Bool { @low <= number <= (@high else largest) }

pub fn Range.covers(self, other: Range) -> Bool { @low <= other.low and other.top() <= @top() }

pub fn Range.overlaps(self, other: Range) -> Bool {
  claim result == any number: Int { @has(number) and other.has(number) }

  // If any number is in both, the higher of their low ends is.
  spec first = max(@low, other.low)
  prove (@has(first) and other.has(first)) == (@low <= other.top() and other.low <= @top())
  @low <= other.top() and other.low <= @top()
}

// The numbers that are in both ranges, if there are any.
pub fn Range.overlap(self, other: Range) -> Range? {
  claim (result is not none) == @overlaps(other)
  claim if result is some(both) {
    every number: Int { both.has(number) == (@has(number) and other.has(number)) }
  }

  if not @overlaps(other) { return none }
  high = if @high is some(end) { some(min(end, other.top())) } else { other.high }
  Range { low: max(@low, other.low), high }
}

// The smallest range that covers both.
pub fn Range.spanning(self, other: Range) -> Range {
  claim result.covers(self) and result.covers(other)
  claim result.low == @low or result.low == other.low
  claim result.high == @high or result.high == other.high

  high = if (@high, other.high) is (some(a), some(b)) { some(max(a, b)) } else { none }
  Range { low: min(@low, other.low), high }
}

// Whether a trait could be this range, which takes ends of at most three decimals.
pub fn Range.is_writable(self) -> Bool { @low % thousandth == 0 and @top() % thousandth == 0 }

// Writes "4.5", "2-6" or "3+".
pub fn Range.text(self) -> Text {
  high = @high else return "{write_number(@low)}+"
  if high == @low { write_number(high) } else { "{write_number(@low)}-{write_number(high)}" }
}

pub fn write_number(number: Int) -> Text {
  (decimals, _) = unicode.split_suffix_where((number % one).zero_pad(4), digit => digit == '0')
  if decimals.is_empty() { "{number / one}" } else { "{number / one}.{decimals}" }
}

// Reads "4.5", "2-6", "2–6", "2 to 6" or "3+", with or without spaces between the parts.
pub fn read(text: Str) -> Range? {
  claim if result is some(range) { range.is_writable() }

  if text.trim().strip_suffix("+") is some(least) { return Range { low: try read_number(least) } }

  dashed = text.lower_ascii().replace("to", "-").replace("–", "-")
  (first, second) = dashed.cut('-')
  low = try read_number(first)
  high = try read_number(second else first)
  if low <= high { Range { low, high } } else { none }
}

fn read_number(text: Str) -> Amount? {
  claim if result is some(number) { number % thousandth == 0 }

  (whole, after_point) = text.trim().cut('.')
  decimals = after_point else ""
  if (after_point else whole).is_empty() or whole.size > 6 or decimals.size > 3 { return none }

  thousandths = try "{whole}{decimals.pad_end(3, '0')}".parse_digits(10)
  Amount.of(try thousandths.checked_mul(thousandth))
}
