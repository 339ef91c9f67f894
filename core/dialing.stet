// Rewrites a phone number's text so that, however it was written, it has the same digits.

import unicode
import ./values

// Where the numbers with no plus are dialed from. The trunk prefix is empty if there's none.
pub data Home { country_code: Text, trunk_prefix: Text, exit_code: Text }

pub fn Home.is_valid(self) -> Bool {
  is_country_code(@country_code)
    and are_digits(@trunk_prefix)
    and are_digits(@exit_code)
    and not @exit_code.is_empty()
}

// The (0) of +44 (0)7700 900123 is a trunk prefix, for callers in the same country.
pub fn without_bracketed_zero(text: Str) -> Text {
  claim if not text.contains("(0)") { result == text }

  (before, found) = text.cut_text("(0)")
  after = found else return text
  if not (before.contains("+") and is_country_code(digits_of(before))) { return text }

  // One gap is enough where there was one on each side.
  has_gap = before.char_list().last() is some(c) and is_separator(c)
  "{before}{if has_gap { without_separators(after) } else { after }}"
}

fn is_country_code(text: Str) -> Bool {
  if not are_digits(text) or text.starts_with("0") { return false }

  // What follows a code of one digit has no bearing on its length.
  first_two = "{text}0".first_bytes(2).to_int() else panic("they're digits")
  values.country_code_size(first_two) == text.size
}

fn are_digits(text: Str) -> Bool { text.bytes.all(byte => byte.is_digit()) }

fn digits_of(text: Str) -> Text {
  text.char_list().filter(c => c is '0'..='9').map(c => "{c}").join("")
}

fn is_separator(c: Char) -> Bool { values.is_number_punctuation(c) and c is not '+' | '(' | ')' }

// Drops only those at the front.
fn without_separators(text: Str) -> Str { unicode.split_prefix_where(text, is_separator).1 }
