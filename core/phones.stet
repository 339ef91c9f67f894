// What's special about a phone number: its country code, the prefixes that it's dialed with, and
// the home that says which of those it has.

import unicode
import ./layouts { Layout, are_gaps, has_only_gaps }

// Where the numbers with no plus are dialed from. The trunk prefix is empty if there's none.
pub data Home { country_code: Text, trunk_prefix: Text, exit_code: Text }

pub fn Home.is_valid(self) -> Bool {
  is_country_code(@country_code)
    and are_digits(@trunk_prefix)
    and are_digits(@exit_code)
    and not @exit_code.is_empty()
}

// A number can't begin with the trunk prefix and a (0) where those would dial the exit code.
fn Home.may_have_zero_after_trunk(self) -> Bool { not "{@trunk_prefix}0".starts_with(@exit_code) }

// Under ITU-T E.164, a number's first two digits settle how long its country code is.
table country_code_size(first_two_digits: Int) -> Size {
  10..=19 or 70..=79 => 1
  20 or 27 or 30..=34 or 36 or 39 or 40 or 41 or 43..=49 => 2
  51..=58 or 60..=66 or 81 or 82 or 84 or 86 or 90..=95 or 98 => 2
  else               => 3
}

fn is_country_code(text: Str) -> Bool {
  if not are_digits(text) or text.starts_with("0") { return false }

  // What follows a code of one digit has no bearing on its length.
  first_two = "{text}0".first_bytes(2).to_int() else panic("they're digits")
  country_code_size(first_two) == text.size
}

// Rewrites a number's text so that, however it was written, it has the same digits. Text that isn't
// a number doesn't become one.
pub fn normalized(text: Str, home: Home?) -> Text {
  claim if (home is none or text.contains("+")) and not text.contains("(0)") { result == text }

  local = home else return without_bracketed_zero(text)
  without_bracketed_zero(local.in_plus_form(text))
}

fn Home.in_plus_form(self, text: Str) -> Text {
  if text.contains("+") { return text }

  if after_prefix(text, @exit_code) is some((opening, rest)) {
    return "{opening}+{without_separators(rest)}"
  }

  if not @trunk_prefix.is_empty() and after_prefix(text, @trunk_prefix) is some((opening, rest)) {
    if opening.is_empty() { return "+{@country_code}{rest}" }
    return "+{@country_code} {opening}{without_separators(rest)}"
  }

  // Those digits may be the code, or the first ones of a number that was saved without it.
  if after_prefix(text, @country_code) is not none { return text }

  "+{@country_code} {text}"
}

// If a number's digits begin with the prefix, returns the punctuation that opens it and the text
// that follows the prefix. The gaps inside a prefix go with it, as do brackets around it alone.
fn after_prefix(text: Str, prefix: Str) -> (Text, Str)? {
  (first_gap, first_digit) = unicode.split_prefix_where(text, layouts.is_number_punctuation)

  var opening = copy first_gap, rest = first_digit
  for digit in prefix.chars {
    (gap, next) = unicode.split_prefix_where(rest, layouts.is_number_punctuation)
    for c in gap.chars {
      if not is_separator(c) { opening.push_char(c) }
    }

    rest = try next.strip_prefix("{digit}")
  }

  opening = opening.replace("()", "")
  if opening.strip_suffix("(") is some(outside) and rest.strip_prefix(")") is some(after) {
    return (copy outside, after)
  }

  (opening, rest)
}

// The (0) of +44 (0)7700 900123 is a trunk prefix, for callers in the same country.
fn without_bracketed_zero(text: Str) -> Text {
  (before, found) = text.cut_text("(0)")
  after = found else return text
  if not (before.contains("+") and is_country_code(digits_of(before))) { return text }

  // One gap is enough where there was one on each side.
  has_gap = before.char_list().last() is some(c) and is_separator(c)
  "{before}{if has_gap { without_separators(after) } else { after }}"
}

fn are_digits(text: Str) -> Bool { text.bytes.all(byte => byte.is_digit()) }

fn digits_of(text: Str) -> Text {
  text.char_list().filter(c => c is '0'..='9').map(c => "{c}").join("")
}

fn is_separator(c: Char) -> Bool {
  layouts.is_number_punctuation(c) and c is not '+' | '(' | ')'
}

// Drops only those at the front.
fn without_separators(text: Str) -> Str { unicode.split_prefix_where(text, is_separator).1 }

// `code_size` is 0 for a number with no plus.
pub data Number { digits: List<Text>, code_size: Size, layout: Layout }

// Reads a normalized text. Returns none unless it's a number, with a digit after any country code.
pub fn parse(text: Str) -> Number? {
  (digits, layout) = try layouts.split_digits(text)
  is_international = (try layout.before.first()).contains("+")
  if text.count("+") > (if is_international { 1 } else { 0 }) { return none }

  code_size = if is_international {
    country_code_size(try digits.first_items(2).join("").to_int())
  } else {
    0
  }

  if digits.size <= code_size { return none }
  Number { digits, code_size, layout: with_code_set_off(layout, code_size) }
}

// Labels are compared part by part, so a reader has to see where a country code ends. The gaps
// inside it go, and its brackets move to its end.
fn with_code_set_off(take layout: Layout, code_size: Size) -> Layout {
  proved require has_only_gaps(layout)

  claim has_only_gaps(result) and result.before.size == (old layout).before.size

  if code_size == 0 { return layout }

  var moved = Brackets {}
  for at in 1..code_size {
    for c in layout.before[at].chars { moved.add(c) }
    layout.before[at] = ""
  }

  // A pair that opens in the code and closes in this gap would be left empty, so it goes.
  is_open = moved.opening > 0
  var gap = ""
  for c in layout.before[code_size].chars {
    invariant are_gaps(gap) and are_gaps(_rest)

    gap.push_char(c)
    if is_open and c == ')' {
      for inner in gap.chars { moved.add(inner) }
      gap.clear()
    }
  }

  layout.before[code_size] = moved.around(if gap.is_empty() { " " } else { gap })
  layout
}

// The brackets of a text that have no partner in it.
data Brackets { closing: Size = 0, opening: Size = 0 }

fn Brackets.add(edit self, c: Char) {
  match c {
    '(' => @opening += 1
    ')' if @opening > 0 => @opening -= 1
    ')' => @closing += 1
    else => {}
  }
}

fn Brackets.around(self, gap: Str) -> Text {
  claim if are_gaps(gap) { are_gaps(result) }

  var text = ""
  for _ in 0..@closing { text.push_char(')') }
  text.add(gap)
  for _ in 0..@opening { text.push_char('(') }
  text
}

// A number or a mask may have these prefixes whatever the home is, or if there's none.
const usual_trunk_prefixes: List<List<Text>> = [["0"], ["8"]]
const usual_exit_code: List<Text> = ["0", "0"]

// How many of the first digits of a number with no plus may be a prefix. That may be none, a trunk
// prefix, as in 07700 900123, or a country code, as in 919876543210 or 0091 98765 43210.
pub fn prefix_sizes(digits: [Text]) -> List<Size> {
  claim result.has(0) and every size in result { size <= digits.size }

  var sizes: List<Size> = [0]
  for trunk in usual_trunk_prefixes {
    if digits.first_items(trunk.size) == trunk { sizes.push(trunk.size) }
  }

  has_exit_code = digits.first_items(usual_exit_code.size) == usual_exit_code
  exit_size = if has_exit_code { usual_exit_code.size } else { 0 }
  if has_exit_code or digits.first() != "0" {
    // A number may be nothing but the exit code.
    first_two = digits[exit_size..].first_items(2).join("").to_int() else 0
    sizes.push(min(exit_size + country_code_size(first_two), digits.size))
  }

  sizes
}

// How a mask begins, for a number that has a country code: with some digits that are dialed but are
// no part of the number, then with the code or without it, and then perhaps with a (0).
pub data Form { prefix: List<Text> = [], has_code: Bool, has_zero: Bool = false }

pub fn forms(mask: Str, home: Home?) -> List<Form> {
  claim every form: Form { result.has(form) == may_have_form(mask, home, form) }

  if mask.contains("+") { return with_code([]) }

  var found = with_code([]) + with_code(usual_exit_code)
  found.push(without_code([]))
  found += usual_trunk_prefixes.map(trunk => without_code(trunk))
  if home is some(local) {
    found += with_code(characters_of(local.exit_code))
    trunk = without_code(characters_of(local.trunk_prefix))
    found.push(trunk)

    // The home reads 8 (0)916 as +7 (0)916, so that may have a label from before there was a home.
    if local.may_have_zero_after_trunk() { found.push(Form { ..trunk, has_zero: true }) }
  }

  found
}

fn with_code(prefix: [Text]) -> List<Form> {
  [Form { prefix, has_code: true }, Form { prefix, has_code: true, has_zero: true }]
}

fn without_code(prefix: [Text]) -> Form { Form { prefix, has_code: false } }

fn characters_of(text: Str) -> List<Text> { text.char_list().map(c => "{c}") }

// A mask with no plus may have an exit code in its place, or a trunk prefix in the code's.
pub spec fn may_have_form(mask: Str, home: Home?, form: Form) -> Bool {
  if mask.contains("+") { return form.has_code and form.prefix == [] }
  if form.has_code {
    return form.prefix == []
      or form.prefix == ["0", "0"]
      or (home is some(local) and form.prefix == characters_of(local.exit_code))
  }

  if home is some(local) and form.prefix == characters_of(local.trunk_prefix) {
    return not form.has_zero or local.may_have_zero_after_trunk()
  }

  not form.has_zero and (form.prefix == [] or form.prefix == ["0"] or form.prefix == ["8"])
}
