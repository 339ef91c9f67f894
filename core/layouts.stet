// A layout is the punctuation around a value's characters. A label always shows it.

// The punctuation before each of a value's characters, and after the last.
pub data Layout { before: List<Text>, after: Text }

pub fn Layout.fill(self, characters: [Text]) -> Text {
  require characters.size == @before.size

  claim result.bytes == interleaved(@before, characters) + @after.bytes

  var text = ""
  for at, character in characters { text.add("{@before[at]}{character}") }
  text + @after
}

// Each character, after its punctuation.
pub spec fn interleaved(before: [Text], characters: [Text]) -> [u8] {
  last = characters.size - 1
  if not (0 <= last < before.size) { return [] }
  interleaved(before, characters[..last]) + before[last].bytes + characters[last].bytes
}

pub fn is_number_punctuation(c: Char) -> Bool {
  claim result == is_gap(Int(c))

  c.is_space() or c is '+' | '-' | '.' | '/' | '(' | ')' | '\u{2010}'..='\u{2015}'
}

// Returns none if the text has anything but digits and a number's punctuation.
pub fn split_digits(text: Str) -> (List<Text>, Layout)? {
  claim if result is some((digits, layout)) {
    digits.map(digit => utf8_chars(digit)) == digits_in(text)
      and layout.before.size == digits.size
      and has_only_gaps(layout)
  }

  var digits = List<Text>(), before = List<Text>(), punctuation = ""
  for c in text.chars {
    invariant digits.map(digit => utf8_chars(digit)) + digits_in(_rest) == digits_in(text)

    if c is '0'..='9' {
      digits.push("{c}")
      before.push(replace(edit punctuation, ""))
    } else if is_number_punctuation(c) {
      punctuation.push_char(c)
    } else {
      return none
    }
  }

  (digits, Layout { before, after: punctuation })
}

// The code points of Unicode's spaces, its dashes, and the signs that numbers are written with.
pub spec fn is_gap(c: Int) -> Bool {
  c is 9..=13 | 0x20 | 0x85 | 0xa0 | 0x1680 | 0x2000..=0x200a | 0x2028 | 0x2029 | 0x202f | 0x205f
    or c is 0x3000 | 0x2010..=0x2015
    or c is '+' | '-' | '.' | '/' | '(' | ')'
}

pub spec fn has_only_gaps(layout: Layout) -> Bool {
  are_gaps(layout.after) and every text in layout.before { are_gaps(text) }
}

pub spec fn are_gaps(text: [u8]) -> Bool {
  every c in utf8_chars(text) { is_gap(c) }
}

pub spec fn digits_in(text: [u8]) -> [[Int]] {
  utf8_chars(text).filter(c => '0' <= c <= '9').map(c => [c])
}
