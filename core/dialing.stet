// Rewrites a phone number's text so that, however it was written, it has the same digits.

import unicode
import ./layouts
import ./values

// Where the numbers with no plus are dialed from. The trunk prefix is empty if there's none.
pub data Home { country_code: Text, trunk_prefix: Text, exit_code: Text }

pub fn Home.is_valid(self) -> Bool {
  is_country_code(@country_code)
    and are_digits(@trunk_prefix)
    and are_digits(@exit_code)
    and not @exit_code.is_empty()
}

// A number can't begin with the trunk prefix and a (0) where those would dial the exit code.
pub fn Home.may_have_zero_after_trunk(self) -> Bool {
  not "{@trunk_prefix}0".starts_with(@exit_code)
}

// Returns the text whose digits are the number's. Text that isn't a number doesn't become one.
pub fn normalized(text: Str, home: Home?) -> Text {
  claim if (home is none or text.contains("+")) and not text.contains("(0)") { result == text }

  local = home else return without_bracketed_zero(text)
  without_bracketed_zero(local.in_plus_form(text))
}

fn Home.in_plus_form(self, text: Str) -> Text {
  if text.contains("+") { return text }

  if after_prefix(text, @exit_code) is some((opening, rest)) {
    return "{opening}+{without_separators(rest)}"
  }

  if not @trunk_prefix.is_empty() and after_prefix(text, @trunk_prefix) is some((opening, rest)) {
    if opening.is_empty() { return "+{@country_code}{rest}" }
    return "+{@country_code} {opening}{without_separators(rest)}"
  }

  // Those digits may be the code, or the first ones of a number that was saved without it.
  if after_prefix(text, @country_code) is not none { return text }

  "+{@country_code} {text}"
}

// If a number's digits begin with the prefix, returns the punctuation that opens it and the text
// that follows the prefix. The gaps inside a prefix go with it, as do brackets around it alone.
fn after_prefix(text: Str, prefix: Str) -> (Text, Str)? {
  (first_gap, first_digit) = unicode.split_prefix_where(text, layouts.is_number_punctuation)

  var opening = copy first_gap, rest = first_digit
  for digit in prefix.chars {
    (gap, next) = unicode.split_prefix_where(rest, layouts.is_number_punctuation)
    for c in gap.chars {
      if not is_separator(c) { opening.push_char(c) }
    }

    rest = try next.strip_prefix("{digit}")
  }

  opening = opening.replace("()", "")
  if opening.strip_suffix("(") is some(outside) and rest.strip_prefix(")") is some(after) {
    return (copy outside, after)
  }

  (opening, rest)
}

// The (0) of +44 (0)7700 900123 is a trunk prefix, for callers in the same country.
fn without_bracketed_zero(text: Str) -> Text {
  (before, found) = text.cut_text("(0)")
  after = found else return text
  if not (before.contains("+") and is_country_code(digits_of(before))) { return text }

  // One gap is enough where there was one on each side.
  has_gap = before.char_list().last() is some(c) and is_separator(c)
  "{before}{if has_gap { without_separators(after) } else { after }}"
}

fn is_country_code(text: Str) -> Bool {
  if not are_digits(text) or text.starts_with("0") { return false }

  // What follows a code of one digit has no bearing on its length.
  first_two = "{text}0".first_bytes(2).to_int() else panic("they're digits")
  values.country_code_size(first_two) == text.size
}

fn are_digits(text: Str) -> Bool { text.bytes.all(byte => byte.is_digit()) }

fn digits_of(text: Str) -> Text {
  text.char_list().filter(c => c is '0'..='9').map(c => "{c}").join("")
}

fn is_separator(c: Char) -> Bool {
  layouts.is_number_punctuation(c) and c is not '+' | '(' | ')'
}

// Drops only those at the front.
fn without_separators(text: Str) -> Str { unicode.split_prefix_where(text, is_separator).1 }
