// Reads a card number, a phone number or an email address into the characters that a mask can hide
// and the punctuation around them.

import unicode
import ./dialing { Home }
import ./layouts { Layout, are_gaps, digits_in, has_only_gaps }
import ./texts

// What a label has in place of a hidden character.
pub const bullet = "•"

pub type Kind = card | phone | email

// Every kind has two parts: a card's issuer and account, a phone's country code and number, and an
// address's name and domain.
pub type Part = head | tail

// Two spellings of one value are equal. A position is an index into `characters`.
pub data Value { kind: Kind, characters: List<Text>, head_size: Size }
  where head_size <= characters.size

pub fn Value.size(self) -> Size { @characters.size }

pub fn Value.start(self, part: Part) -> Size {
  match part {
    :head => 0
    :tail => @head_size
  }
}

pub fn Value.end(self, part: Part) -> Size {
  match part {
    :head => @head_size
    :tail => @characters.size
  }
}

pub fn Value.part(self, part: Part) -> [Text] { @characters[@start(part)..@end(part)] }

// A label always shows its layout, so that mustn't hold any of the value.
pub spec fn is_only_punctuation(layout: Layout, value: Value) -> Bool {
  if layout.before.size != value.characters.size { return false }
  if value.kind is not :email { return has_only_gaps(layout) }
  layout.after == "" and every at, text in layout.before {
    text == if at == value.head_size { "@" } else { "" }
  }
}

pub data Spelling { value: Value, layout: Layout }

// Returns none for text that isn't of this kind, since a policy's positions would mean nothing
// there.
pub fn parse(kind: Kind, text: Str, home: Home? = none) -> Spelling? {
  claim if result is some(read) {
    read.value.kind == kind and is_only_punctuation(read.layout, read.value)
  }

  claim if kind is :card and result is some(read) {
    read.value.characters.map(digit => utf8_chars(digit)) == digits_in(texts.tidy(text))
  }

  claim if kind is :phone and result is some(read) {
    read.value.characters.map(digit => utf8_chars(digit))
      == digits_in(dialing.normalized(texts.tidy(text), home))
  }

  claim if kind is :card and result is some(read) { read.value.head_size == 6 }

  trimmed = texts.tidy(text)
  match kind {
    :card => parse_card(trimmed)
    :phone => parse_phone(dialing.normalized(trimmed, home))
    :email => parse_email(trimmed)
  }
}

const issuer_size = 6

fn parse_card(text: Str) -> Spelling? {
  (digits, layout) = try layouts.split_digits(text)
  if digits.size <= issuer_size or text.contains("+") { return none }
  Spelling { value: Value { kind: :card, characters: digits, head_size: issuer_size }, layout }
}

fn parse_phone(text: Str) -> Spelling? {
  (digits, layout) = try layouts.split_digits(text)
  is_international = (try layout.before.first()).contains("+")
  if text.count("+") > (if is_international { 1 } else { 0 }) { return none }

  head_size = if is_international {
    country_code_size(try digits.first_items(2).join("").to_int())
  } else {
    0
  }

  if digits.size <= head_size { return none }
  value = Value { kind: :phone, characters: digits, head_size }
  Spelling { value, layout: with_code_set_off(layout, head_size) }
}

// The positions at which the tail may really begin. A phone number with no plus is all tail, but
// it's often saved with a prefix: a trunk 0 or 8, as in 07700 900123, or its country code, as in
// 919876543210 or 0091 98765 43210.
pub fn Value.tail_starts(self) -> List<Size> {
  claim result.has(@head_size)
  claim every start in result { @head_size <= start <= @characters.size }
  claim if @kind is not :phone or @head_size > 0 { result == [@head_size] }

  if @kind is not :phone or @head_size > 0 { return [@head_size] }

  digits = @characters.first_items(4).join("")
  var starts: List<Size> = [0]
  if digits.starts_with("0") or digits.starts_with("8") { starts.push(1) }

  exit_size = if digits.starts_with("00") { 2 } else { 0 }
  if exit_size > 0 or not digits.starts_with("0") {
    first_two = digits[exit_size..].first_bytes(2).to_int() else 0  // A number may be just 00.
    starts.push(min(exit_size + country_code_size(first_two), @size()))
  }

  starts
}

// Labels are compared part by part, so a reader has to see where a country code ends. The gaps
// inside it go, and its brackets move to its end.
fn with_code_set_off(take layout: Layout, code_size: Size) -> Layout {
  proved require has_only_gaps(layout)

  claim has_only_gaps(result) and result.before.size == (old layout).before.size

  if code_size == 0 { return layout }

  var moved = Brackets {}
  for at in 1..code_size {
    for c in layout.before[at].chars { moved.add(c) }
    layout.before[at] = ""
  }

  // A pair that opens in the code and closes in this gap would be left empty, so it goes.
  is_open = moved.opening > 0
  var gap = ""
  for c in layout.before[code_size].chars {
    invariant are_gaps(gap) and are_gaps(_rest)

    gap.push_char(c)
    if is_open and c == ')' {
      for inner in gap.chars { moved.add(inner) }
      gap.clear()
    }
  }

  layout.before[code_size] = moved.around(if gap.is_empty() { " " } else { gap })
  layout
}

// The brackets of a text that have no partner in it.
data Brackets { closing: Size = 0, opening: Size = 0 }

fn Brackets.add(edit self, c: Char) {
  match c {
    '(' => @opening += 1
    ')' if @opening > 0 => @opening -= 1
    ')' => @closing += 1
    else => {}
  }
}

fn Brackets.around(self, gap: Str) -> Text {
  claim if are_gaps(gap) { are_gaps(result) }

  var text = ""
  for _ in 0..@closing { text.push_char(')') }
  text.add(gap)
  for _ in 0..@opening { text.push_char('(') }
  text
}

// Under ITU-T E.164, a number's first two digits settle how long its country code is.
pub table country_code_size(first_two_digits: Int) -> Size {
  10..=19 or 70..=79 => 1
  20 or 27 or 30..=34 or 36 or 39 or 40 or 41 or 43..=49 => 2
  51..=58 or 60..=66 or 81 or 82 or 84 or 86 or 90..=95 or 98 => 2
  else               => 3
}

fn parse_email(text: Str) -> Spelling? {
  // In a label, none of these would look like a character that's shown.
  if text.contains(bullet) { return none }
  if text.chars.any(c => c.is_space() or not unicode.is_printable(c)) { return none }

  (name, domain) = try split_address(text)
  if name.is_empty() or domain.is_empty() { return none }

  value = Value { kind: :email, characters: name + domain, head_size: name.size }
  before = List<Text>.filled_by(value.size(), at => if at == name.size { "@" } else { "" })
  Spelling { value, layout: Layout { before, after: "" } }
}

// Returns the characters on each side of the last @.
pub fn split_address(text: Str) -> (List<Text>, List<Text>)? {
  (name, domain) = text.cut_last('@')
  (texts.lowercase_characters(name), texts.lowercase_characters(try domain))
}
