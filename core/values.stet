// Reads a card number, a phone number or an email address into the characters that a mask can hide
// and the punctuation around them.

import unicode
import ./layouts { Layout, digits_in, has_only_gaps }
import ./phones { Home }
import ./texts

// What a label has in place of a hidden character.
pub const bullet = "•"

pub type Kind = card | phone | email

// Every kind has two parts: a card's issuer and account, a phone's country code and number, and an
// address's name and domain.
pub type Part = head | tail

// Two spellings of one value are equal. A position is an index into `characters`.
pub data Value { kind: Kind, characters: List<Text>, head_size: Size }
  where head_size <= characters.size

pub fn Value.size(self) -> Size { @characters.size }

pub fn Value.start(self, part: Part) -> Size {
  match part {
    :head => 0
    :tail => @head_size
  }
}

pub fn Value.end(self, part: Part) -> Size {
  match part {
    :head => @head_size
    :tail => @characters.size
  }
}

pub fn Value.part(self, part: Part) -> [Text] { @characters[@start(part)..@end(part)] }

// A label always shows its layout, so that mustn't hold any of the value.
pub spec fn is_only_punctuation(layout: Layout, value: Value) -> Bool {
  if layout.before.size != value.characters.size { return false }
  if value.kind is not :email { return has_only_gaps(layout) }
  layout.after == "" and every at, text in layout.before {
    text == if at == value.head_size { "@" } else { "" }
  }
}

pub data Spelling { value: Value, layout: Layout }

// Returns none for text that isn't of this kind, since a policy's positions would mean nothing
// there.
pub fn parse(kind: Kind, text: Str, home: Home? = none) -> Spelling? {
  claim if result is some(read) {
    read.value.kind == kind and is_only_punctuation(read.layout, read.value)
  }

  claim if kind is :card and result is some(read) {
    read.value.characters.map(digit => utf8_chars(digit)) == digits_in(texts.tidy(text))
  }

  claim if kind is :phone and result is some(read) {
    read.value.characters.map(digit => utf8_chars(digit))
      == digits_in(phones.normalized(texts.tidy(text), home))
  }

  claim if kind is :card and result is some(read) { read.value.head_size == 6 }

  trimmed = texts.tidy(text)
  match kind {
    :card => parse_card(trimmed)
    :phone => parse_phone(phones.normalized(trimmed, home))
    :email => parse_email(trimmed)
  }
}

const issuer_size = 6

fn parse_card(text: Str) -> Spelling? {
  (digits, layout) = try layouts.split_digits(text)
  if digits.size <= issuer_size or text.contains("+") { return none }
  Spelling { value: Value { kind: :card, characters: digits, head_size: issuer_size }, layout }
}

fn parse_phone(text: Str) -> Spelling? {
  number = try phones.parse(text)
  value = Value { kind: :phone, characters: number.digits, head_size: number.code_size }
  Spelling { value, layout: number.layout }
}

// The positions at which the tail may really begin. A phone number with no plus is all tail, but
// it's often saved with a prefix.
pub fn Value.tail_starts(self) -> List<Size> {
  claim result.has(@head_size)
  claim every start in result { @head_size <= start <= @characters.size }
  claim if @kind is not :phone or @head_size > 0 { result == [@head_size] }

  if @kind is :phone and @head_size == 0 { phones.prefix_sizes(@characters) } else { [@head_size] }
}

fn parse_email(text: Str) -> Spelling? {
  // In a label, none of these would look like a character that's shown.
  if text.contains(bullet) { return none }
  if text.chars.any(c => c.is_space() or not unicode.is_printable(c)) { return none }

  (name, domain) = try split_address(text)
  if name.is_empty() or domain.is_empty() { return none }

  value = Value { kind: :email, characters: name + domain, head_size: name.size }
  before = List<Text>.filled_by(value.size(), at => if at == name.size { "@" } else { "" })
  Spelling { value, layout: Layout { before, after: "" } }
}

// Returns the characters on each side of the last @.
pub fn split_address(text: Str) -> (List<Text>, List<Text>)? {
  (name, domain) = text.cut_last('@')
  (texts.lowercase_characters(name), texts.lowercase_characters(try domain))
}
