// Works out which of a value's positions an earlier mask showed.

import ./values { Value, bullet }

// A character of an earlier mask, or none where it hid something.
type Mark = Text?

// Returns none if this isn't a mask of the value, or doesn't say which positions it showed. A guess
// could count too few of them.
pub fn positions_shown(value: Value, mask: Str) -> List<Int>? {
  text = values.tidy(mask)
  match value.kind {
    :card => align(try number_marks(text), value.characters, 0)
    :phone => read_phone(value, text)
    :email => read_email(value, text)
  }
}

fn number_marks(mask: Str) -> List<Mark>? {
  var marks = List<Mark>()
  for c in mask.chars {
    match c {
      '0'..='9' => marks.push("{c}")
      '•' | '*' | 'x' | 'X' => marks.push(none)
      else => if not values.is_number_punctuation(c) { return none }
    }
  }

  marks
}

fn read_phone(value: Value, mask: Str) -> List<Int>? {
  marks = try number_marks(mask)
  whole = align(marks, value.characters, 0)
  if mask.contains("+") { return whole }

  // A number with no plus only might have a code, which is no reason to accept a mask that doesn't
  // fit it. Its own labels have a mark for each digit, and have to read back as just what they
  // show.
  if value.head_size == 0 and (whole is none or marks.size == value.size()) { return whole }

  // With no plus, the mask may have left out the country code. If it fits both ways, both count.
  code_size = value.possible_code_size()
  national = align(marks, value.characters[code_size..], code_size) else return whole
  if whole is some(others) { national + others } else { national }
}

fn read_email(value: Value, mask: Str) -> List<Int>? {
  (name, domain) = try values.split_address(mask)
  in_name = try align(address_marks(name, value.part(:head)), value.part(:head), 0)
  in_domain =
    try align(address_marks(domain, value.part(:tail)), value.part(:tail), value.head_size)
  in_name + in_domain
}

fn address_marks(mask: [Text], characters: [Text]) -> List<Mark> {
  // An address may have a star of its own, and then a star in its mask may be that one.
  stars_hide = not characters.has("*")
  mask.map(mark => if mark == bullet or (stars_hide and mark == "*") { none } else { some(mark) })
}

// Lines the marks up with the characters, the first of which is at position `start`.
fn align(marks: [Mark], characters: [Text], start: Size) -> List<Int>? {
  var shown = List<Int>()
  for at, mark in try resize(marks, characters.size) {
    character = mark else continue
    if character != characters[at] { return none }
    shown.push(start + at)
  }

  shown
}

// Many systems write a fixed number of stars, as in "**** 1234". That leaves no doubt as long as
// there's only one run of them.
fn resize(marks: [Mark], size: Size) -> List<Mark>? {
  if marks.size == size { return marks }

  first = try marks.find_where(mark => mark is none)
  last = try marks.find_last_where(mark => mark is none)
  if marks[first..last].any(mark => mark is not none) { return none }

  hidden = try Size.of(size - first - marks[last + 1..].size)
  marks[..first] + List<Mark>.filled(hidden, none) + marks[last + 1..]
}
