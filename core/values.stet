// Reads a card number, a phone number or an email address into the characters that a mask can hide
// and the punctuation around them.

import unicode
import ./dialing { Home }

// What a label has in place of a hidden character.
pub const bullet = "•"

pub type Kind = card | phone | email

// Every kind has two parts: a card's issuer and account, a phone's country code and number, and an
// address's name and domain.
pub type Part = head | tail

// Two spellings of one value are equal. A position is an index into `characters`.
pub data Value { kind: Kind, characters: List<Text>, head_size: Size }
  where head_size <= characters.size

pub fn Value.size(self) -> Size { @characters.size }

pub fn Value.start(self, part: Part) -> Size {
  match part {
    :head => 0
    :tail => @head_size
  }
}

pub fn Value.end(self, part: Part) -> Size {
  match part {
    :head => @head_size
    :tail => @characters.size
  }
}

pub fn Value.part(self, part: Part) -> [Text] { @characters[@start(part)..@end(part)] }

// The punctuation before each of a value's characters, and after the last.
pub data Layout { before: List<Text>, after: Text }

pub fn Layout.fill(self, characters: [Text]) -> Text {
  require characters.size == @before.size

  claim result.bytes == interleaved(@before, characters) + @after.bytes

  var text = ""
  for at, character in characters { text.add("{@before[at]}{character}") }
  text + @after
}

// Each character, after its punctuation.
pub spec fn interleaved(before: [Text], characters: [Text]) -> [u8] {
  last = characters.size - 1
  if not (0 <= last < before.size) { return [] }
  interleaved(before, characters[..last]) + before[last].bytes + characters[last].bytes
}

// A label always shows its layout, so that mustn't hold any of the value.
pub spec fn is_only_punctuation(layout: Layout, value: Value) -> Bool {
  if layout.before.size != value.characters.size { return false }
  if value.kind is not :email { return has_only_gaps(layout) }
  layout.after == "" and every at, text in layout.before {
    text == if at == value.head_size { "@" } else { "" }
  }
}

spec fn has_only_gaps(layout: Layout) -> Bool {
  are_gaps(layout.after) and every text in layout.before { are_gaps(text) }
}

spec fn are_gaps(text: [u8]) -> Bool {
  every c in utf8_chars(text) { is_gap(c) }
}

spec fn digits_in(text: [u8]) -> [[Int]] {
  utf8_chars(text).filter(c => '0' <= c <= '9').map(c => [c])
}

pub data Spelling { value: Value, layout: Layout }

// Returns none for text that isn't of this kind, since a policy's positions would mean nothing
// there.
pub fn parse(kind: Kind, text: Str, home: Home? = none) -> Spelling? {
  claim if result is some(read) {
    read.value.kind == kind and is_only_punctuation(read.layout, read.value)
  }

  claim if kind is :card and result is some(read) {
    read.value.characters.map(digit => utf8_chars(digit)) == digits_in(tidy(text))
  }

  claim if kind is :phone and result is some(read) {
    read.value.characters.map(digit => utf8_chars(digit))
      == digits_in(dialing.normalized(tidy(text), home))
  }

  claim if kind is :card and result is some(read) { read.value.head_size == 6 }

  trimmed = tidy(text)
  match kind {
    :card => parse_card(trimmed)
    :phone => parse_phone(dialing.normalized(trimmed, home))
    :email => parse_email(trimmed)
  }
}

// Drops what pasted text often carries: spaces at its ends, and invisible characters.
pub fn tidy(text: Str) -> Text {
  var visible = ""
  for c in text.chars {
    if not unicode.is_default_ignorable(c) { visible.push_char(c) }
  }

  unicode.trim(visible)
}

const issuer_size = 6

fn parse_card(text: Str) -> Spelling? {
  (digits, layout) = try split_digits(text)
  if digits.size <= issuer_size or text.contains("+") { return none }
  Spelling { value: Value { kind: :card, characters: digits, head_size: issuer_size }, layout }
}

fn parse_phone(text: Str) -> Spelling? {
  (digits, layout) = try split_digits(text)
  is_international = (try layout.before.first()).contains("+")
  if text.count("+") > (if is_international { 1 } else { 0 }) { return none }

  head_size = if is_international {
    country_code_size(try digits.first_items(2).join("").to_int())
  } else {
    0
  }

  if digits.size <= head_size { return none }
  value = Value { kind: :phone, characters: digits, head_size }
  Spelling { value, layout: layout.with_head_set_off(head_size) }
}

// The positions at which the tail may really begin. A phone number with no plus is all tail, but
// it's often saved with a prefix: a trunk 0 or 8, as in 07700 900123, or its country code, as in
// 919876543210 or 0091 98765 43210.
pub fn Value.tail_starts(self) -> List<Size> {
  claim result.has(@head_size)
  claim every start in result { @head_size <= start <= @characters.size }
  claim if @kind is not :phone or @head_size > 0 { result == [@head_size] }

  if @kind is not :phone or @head_size > 0 { return [@head_size] }

  digits = @characters.first_items(4).join("")
  var starts: List<Size> = [0]
  if digits.starts_with("0") or digits.starts_with("8") { starts.push(1) }

  exit_size = if digits.starts_with("00") { 2 } else { 0 }
  if exit_size > 0 or not digits.starts_with("0") {
    first_two = digits[exit_size..].first_bytes(2).to_int() else 0  // A number may be just 00.
    starts.push(min(exit_size + country_code_size(first_two), @size()))
  }

  starts
}

// Labels are compared part by part, so a reader has to see where a country code ends. The gaps
// inside it go, and its brackets move to its end.
fn Layout.with_head_set_off(take self, head_size: Size) -> Layout {
  proved require has_only_gaps(self)

  claim has_only_gaps(result) and result.before.size == (old self).before.size

  if head_size == 0 { return self }

  var moved = Brackets {}
  for at in 1..head_size {
    for c in @before[at].chars { moved.add(c) }
    @before[at] = ""
  }

  // A pair that opens in the code and closes in this gap would be left empty, so it goes.
  is_open = moved.opening > 0
  var gap = ""
  for c in @before[head_size].chars {
    invariant are_gaps(gap) and are_gaps(_rest)

    gap.push_char(c)
    if is_open and c == ')' {
      for inner in gap.chars { moved.add(inner) }
      gap.clear()
    }
  }

  @before[head_size] = moved.around(if gap.is_empty() { " " } else { gap })
  self
}

// The brackets of a text that have no partner in it.
data Brackets { closing: Size = 0, opening: Size = 0 }

fn Brackets.add(edit self, c: Char) {
  match c {
    '(' => @opening += 1
    ')' if @opening > 0 => @opening -= 1
    ')' => @closing += 1
    else => {}
  }
}

fn Brackets.around(self, gap: Str) -> Text {
  claim if are_gaps(gap) { are_gaps(result) }

  var text = ""
  for _ in 0..@closing { text.push_char(')') }
  text.add(gap)
  for _ in 0..@opening { text.push_char('(') }
  text
}

// Under ITU-T E.164, a number's first two digits settle how long its country code is.
pub table country_code_size(first_two_digits: Int) -> Size {
  10..=19 or 70..=79 => 1
  20 or 27 or 30..=34 or 36 or 39 or 40 or 41 or 43..=49 => 2
  51..=58 or 60..=66 or 81 or 82 or 84 or 86 or 90..=95 or 98 => 2
  else               => 3
}

pub fn is_number_punctuation(c: Char) -> Bool {
  claim result == is_gap(Int(c))

  c.is_space() or c is '+' | '-' | '.' | '/' | '(' | ')' | '\u{2010}'..='\u{2015}'
}

// The code points of Unicode's spaces, its dashes, and the signs that numbers are written with.
pub spec fn is_gap(c: Int) -> Bool {
  c is 9..=13 | 0x20 | 0x85 | 0xa0 | 0x1680 | 0x2000..=0x200a | 0x2028 | 0x2029 | 0x202f | 0x205f
    or c is 0x3000 | 0x2010..=0x2015
    or c is '+' | '-' | '.' | '/' | '(' | ')'
}

fn split_digits(text: Str) -> (List<Text>, Layout)? {
  claim if result is some((digits, layout)) {
    digits.map(digit => utf8_chars(digit)) == digits_in(text)
      and layout.before.size == digits.size
      and has_only_gaps(layout)
  }

  var digits = List<Text>(), before = List<Text>(), punctuation = ""
  for c in text.chars {
    invariant digits.map(digit => utf8_chars(digit)) + digits_in(_rest) == digits_in(text)

    if c is '0'..='9' {
      digits.push("{c}")
      before.push(replace(edit punctuation, ""))
    } else if is_number_punctuation(c) {
      punctuation.push_char(c)
    } else {
      return none
    }
  }

  (digits, Layout { before, after: punctuation })
}

fn parse_email(text: Str) -> Spelling? {
  // In a label, none of these would look like a character that's shown.
  if text.contains(bullet) { return none }
  if text.chars.any(c => c.is_space() or not unicode.is_printable(c)) { return none }

  (name, domain) = try split_address(text)
  if name.is_empty() or domain.is_empty() { return none }

  value = Value { kind: :email, characters: name + domain, head_size: name.size }
  before = List<Text>.filled_by(value.size(), at => if at == name.size { "@" } else { "" })
  Spelling { value, layout: Layout { before, after: "" } }
}

// Returns the characters on each side of the last @.
pub fn split_address(text: Str) -> (List<Text>, List<Text>)? {
  (name, domain) = text.cut_last('@')
  (lowercase_characters(name), lowercase_characters(try domain))
}

// A letter and its accents are one character, so that they're shown or hidden together.
pub fn lowercase_characters(text: Str) -> List<Text> {
  normal = lowercase(text)
  unicode.graphemes(normal).map(grapheme => "{grapheme}")
}

// Texts that differ only in case or normal form come out equal. Folding joins the letters that
// share a capital, such as σ and ς, but leaves a few in upper case.
pub fn lowercase(text: Str) -> Text {
  unicode.nfc(unicode.lower_simple(unicode.fold_simple(unicode.nfc(text))))
}
