// Works out which of a value's positions an earlier mask showed.

import ./layouts
import ./phones { Form, Home, may_have_form }
import ./texts
import ./values { Value, bullet }

// A character of an earlier mask, or none where it hid something.
type Mark = Text?

// Returns every position that the mask may have shown. It's none if this isn't a mask of the value,
// or doesn't say which positions it showed. A guess could count too few of them.
pub fn positions_shown(value: Value, mask: Str, home: Home? = none) -> List<Int>? {
  claim (result is not none) == is_mask_of(value, texts.tidy(mask), home)
  claim if result is some(found) {
    every at: Int {
      found.has(at) == may_have_shown(value, texts.tidy(mask), home, at)
    }
  }

  text = texts.tidy(mask)
  match value.kind {
    :card => align(try number_marks(text), value.characters, 0)
    :phone => read_phone(value, text, home)
    :email => read_email(value, text)
  }
}

// Returns those of a mask's `positions_shown` that it showed however it was written. Counting too
// many positions only costs room, but one that's shown again because it was seen has to be one of
// these.
pub fn sure_among(found: [Int], value: Value, mask: Str, home: Home?) -> List<Int> {
  claim every at in result { found.has(at) }

  match value.kind {
    :card => found
    :phone => sure_digits(value, texts.tidy(mask), home, found)
    :email => found.filter(at => value.characters[at] != "*")  // That star may have been hiding it.
  }
}

// Returns those of a phone's digits that aren't in doubt.
fn sure_digits(value: Value, mask: Str, home: Home?, found: [Int]) -> List<Int> {
  claim every at in result { found.has(at) }

  marks = number_marks(mask) else panic("the mask has been read")
  if passes_for_label(value, mask, marks) { return found }

  // Unless both have a plus, the mask may begin with a prefix that the value lacks, or lack one
  // that it has. Then only the digits that it ends with are sure.
  last_hidden = marks.find_last_where(mark => mark is none) else -1
  closing = value.size() - marks[last_hidden + 1..].size
  first = if value.head_size > 0 and mask.contains("+") { 0 } else { closing }

  // A digit that's the number's in one form may be a prefix or a (0) in another. But a trunk prefix
  // that's the same as the code, as America's is, shows the code.
  readings = phones.forms(mask, home)
    .filter(form => form.has_code or form.prefix != value.part(:head))
    .filter_map(form => Set.of(try align_in(marks, value, form)))
  found.filter(at => at >= first and readings.all(shown => shown.has(at)))
}

// Whether a mask looks like one of our labels for a phone number. Those have to read back as just
// what they show.
fn passes_for_label(value: Value, mask: Str, marks: [Mark]) -> Bool {
  (value.head_size > 0) == mask.contains("+")
    and marks.size == value.size()
    and not (mask.contains("*") or mask.contains("x") or mask.contains("X"))
}

fn number_marks(mask: Str) -> List<Mark>? {
  claim (result is not none) == (stray_count(mask) == 0)
  claim if result is some(marks) { marks.map(mark => code_points(mark)) == marks_in(mask) }

  var marks = List<Mark>()
  for c in mask.chars {
    invariant stray_count(_rest) == stray_count(mask)
    invariant marks.map(mark => code_points(mark)) + marks_in(_rest) == marks_in(mask)

    match c {
      '0'..='9' => marks.push("{c}")
      '•' | '*' | 'x' | 'X' => marks.push(none)
      else => if not layouts.is_number_punctuation(c) { return none }
    }
  }

  marks
}

fn read_phone(value: Value, mask: Str, home: Home?) -> List<Int>? {
  proved require value.kind is :phone

  claim (result is not none) == is_mask_of(value, mask, home)
  claim if result is some(found) {
    every at: Int { found.has(at) == may_have_shown(value, mask, home, at) }
  }

  marks = try number_marks(mask)
  if value.head_size > 0 { return align_in_each(marks, value, phones.forms(mask, home)) }

  // A number with no plus only might have a prefix, which is no reason to accept a mask that
  // doesn't fit it.
  whole = try align(marks, value.characters, 0)
  if mask.contains("+") or passes_for_label(value, mask, marks) { return whole }

  // With no plus, the mask may have left that prefix out. Every way that it fits counts.
  align_from_each(marks, value.characters, value.tail_starts())
}

// Every form that fits counts.
fn align_in_each(marks: [Mark], value: Value, choices: [Form]) -> List<Int>? {
  claim (result is not none) == any form in choices { fits(marks, digits_in_form(form, value)) }
  claim every at: Int {
    is_among(at, result) == any form in choices { reveals_in_form(form, marks, value, at) }
  }

  var found: List<Int>? = none
  for form in choices { found = either(found, align_in(marks, value, form)) }
  found
}

fn align_in(marks: [Mark], value: Value, form: Form) -> List<Int>? {
  claim (result is not none) == fits(marks, digits_in_form(form, value))
  claim every at: Int {
    is_among(at, result) == reveals_in_form(form, marks, value, at)
  }

  code = value.characters[..if form.has_code { value.head_size } else { 0 }]
  zero: List<Text> = if form.has_zero { ["0"] } else { [] }
  digits = form.prefix + code + zero + value.part(:tail)
  offsets = Set.of(try align(marks, digits, 0))

  var shown = List<Int>()
  for at in 0..code.size {
    invariant every position: Int {
      shown.has(position) == (position < at and reveals_in_form(form, marks, value, position))
    }

    if offsets.has(form.prefix.size + at) { shown.push(at) }
  }

  for at in value.head_size..value.size() {
    invariant every position: Int {
      shown.has(position) == (position < at and reveals_in_form(form, marks, value, position))
    }

    if offsets.has(digits.size - value.size() + at) { shown.push(at) }
  }

  shown
}

fn align_from_each(marks: [Mark], characters: [Text], starts: [Size]) -> List<Int>? {
  require starts.all(start => start <= characters.size)

  claim (result is not none) == any start in starts { fits(marks, characters[start..]) }
  claim every at: Int {
    is_among(at, result) == any start in starts { reveals(marks, characters[start..], at - start) }
  }

  var found: List<Int>? = none
  for start in starts {
    found = either(found, align(marks, characters[start..], start))
  }

  found
}

spec fn is_among(at: Int, found: List<Int>?) -> Bool {
  found is some(positions) and positions.has(at)
}

fn either(a: List<Int>?, b: List<Int>?) -> List<Int>? {
  claim (result is none) == (a is none and b is none)
  claim every at: Int { is_among(at, result) == (is_among(at, a) or is_among(at, b)) }

  if a is none and b is none { return none }
  (a else []) + (b else [])
}

fn read_email(value: Value, mask: Str) -> List<Int>? {
  (name, domain) = try values.split_address(mask)
  in_name = try align(address_marks(name, value.part(:head)), value.part(:head), 0)
  in_domain =
    try align(address_marks(domain, value.part(:tail)), value.part(:tail), value.head_size)
  in_name + in_domain
}

fn address_marks(mask: [Text], characters: [Text]) -> List<Mark> {
  claim result == marks_against(mask, characters)

  // An address may have a star of its own, and then a star in its mask may be that one.
  stars_hide = not characters.has("*")
  mask.map(mark => if mark == bullet or (stars_hide and mark == "*") { none } else { some(mark) })
}

// Lines the marks up with the characters, the first of which is at position `start`.
fn align(marks: [Mark], characters: [Text], start: Size) -> List<Int>? {
  claim (result is not none) == fits(marks, characters)
  claim if result is some(found) {
    every at: Int { found.has(at) == reveals(marks, characters, at - start) }
  }

  resized = try resize(marks, characters.size)

  var shown = List<Int>()
  for at, mark in resized {
    invariant every position: Int {
      shown.has(position)
        == (start <= position < start + at and resized[position - start] is not none)
    }

    character = mark else continue
    if character != characters[at] { return none }
    shown.push(start + at)
  }

  shown
}

// Many systems write a fixed number of stars, as in "**** 1234". That leaves no doubt as long as
// there's only one run of them.
fn resize(marks: [Mark], size: Size) -> List<Mark>? {
  claim (result is not none) == (marks.size == size or any run: Run { run.is_in(marks, size) })
  claim if result is some(resized) {
    resized.size == size and (marks.size != size or resized == marks)
  }

  claim if result is some(resized) {
    every run: Run {
      if run.is_in(marks, size) {
        every at, mark in resized { mark == run.mark_for(marks, size, at) }
      }
    }
  }

  if marks.size == size { return marks }

  prove every run: Run {
    if run.is_in(marks, size) { marks[run.before] is none }
  }

  first = try marks.find_where(mark => mark is none)
  last = try marks.find_last_where(mark => mark is none)
  if marks[first..last].any(mark => mark is not none) { return none }

  hidden = try Size.of(size - first - marks[last + 1..].size)
  prove Run { before: first, after: marks.size - last - 1 }.is_in(marks, size)
  marks[..first] + List<Mark>.filled(hidden, none) + marks[last + 1..]
}

// Whether a tidied text is a mask of the value, written in any of the ways below.
spec fn is_mask_of(value: Value, mask: Str, home: Home?) -> Bool {
  head = value.characters[..value.head_size]
  tail = value.characters[value.head_size..]
  if value.kind is :email {
    (name, domain) = values.split_address(mask) else return false
    return fits(marks_against(name, head), head) and fits(marks_against(domain, tail), tail)
  }

  marks = number_marks(mask) else return false
  if value.kind is :card or value.head_size == 0 { return fits(marks, value.characters) }
  any form: Form {
    may_have_form(mask, home, form) and fits(marks, digits_in_form(form, value))
  }
}

spec fn may_have_shown(value: Value, mask: Str, home: Home?, at: Int) -> Bool {
  head = value.characters[..value.head_size]
  tail = value.characters[value.head_size..]
  if value.kind is :email {
    (name, domain) = values.split_address(mask) else return false
    return reveals(marks_against(name, head), head, at)
      or reveals(marks_against(domain, tail), tail, at - head.size)
  }

  marks = number_marks(mask) else return false
  if value.kind is :phone and value.head_size > 0 {
    return any form: Form {
      may_have_form(mask, home, form) and reveals_in_form(form, marks, value, at)
    }
  }

  reveals(marks, value.characters, at)
    or (may_lack_prefix(value, mask, marks) and any start in value.tail_starts() {
      reveals(marks, value.characters[start..], at - start)
    })
}

// The digits that a mask of this form has a mark for.
spec fn digits_in_form(form: Form, value: Value) -> [Text] {
  form.prefix
    + (if form.has_code { value.characters[..value.head_size] } else { [] })
    + (if form.has_zero { ["0"] } else { [] })
    + value.characters[value.head_size..]
}

// The country code follows the prefix, and the tail ends where the mask does.
spec fn reveals_in_form(form: Form, marks: [Mark], value: Value, at: Int) -> Bool {
  digits = digits_in_form(form, value)
  if at < value.head_size {
    return at >= 0 and form.has_code and reveals(marks, digits, form.prefix.size + at)
  }

  reveals(marks, digits, digits.size - value.characters.size + at)
}

spec fn may_lack_prefix(value: Value, mask: Str, marks: [Mark]) -> Bool {
  value.kind is :phone
    and not mask.contains("+")
    and (marks.size != value.characters.size
      or mask.contains("*")
      or mask.contains("x")
      or mask.contains("X"))
}

spec fn marks_against(mask: [Text], part: [Text]) -> [Mark] {
  mask.map(mark => if mark == "•" or (mark == "*" and not part.has("*")) {
    none
  } else {
    some(mark)
  })
}

// A number's marks as code points, where one that hides has none.
spec fn marks_in(mask: [u8]) -> [[Int]] {
  utf8_chars(mask).filter(c => is_mark(c)).map(c => if '0' <= c <= '9' { [c] } else { [] })
}

spec fn code_points(mark: Mark) -> [Int] {
  if mark is some(text) { utf8_chars(text) } else { [] }
}

spec fn is_mark(c: Int) -> Bool {
  '0' <= c <= '9' or c == Int('•') or c == '*' or c == 'x' or c == 'X'
}

// Any other character might be hiding a digit, and skipping it would shift those that follow.
spec fn stray_count(mask: [u8]) -> Int {
  utf8_chars(mask).count(c => not is_mark(c) and not layouts.is_gap(c))
}

// There are two ways to write marks. These definitions call none of the code above.
spec fn fits(marks: [Mark], characters: [Text]) -> Bool {
  fits_by_position(marks, characters) or any run: Run { run.fits(marks, characters) }
}

// Whether any way of writing these marks shows the character at this offset.
spec fn reveals(marks: [Mark], characters: [Text], offset: Int) -> Bool {
  0 <= offset < characters.size
    and ((fits_by_position(marks, characters) and marks[offset] is not none) or any run: Run {
      run.fits(marks, characters) and (offset < run.before or offset >= characters.size - run.after)
    })
}

// The first way has one mark for each character.
spec fn fits_by_position(marks: [Mark], characters: [Text]) -> Bool {
  marks.size == characters.size
    and every at, mark in marks { mark is none or mark == characters[at] }
}

// The second shows this many characters from each end, around a hidden run of any length.
spec data Run { before: Int, after: Int }

spec fn Run.fits(self, marks: [Mark], characters: [Text]) -> Bool {
  @is_in(marks, characters.size) and every at, character in characters {
    @mark_for(marks, characters.size, at) is none
      or @mark_for(marks, characters.size, at) == character
  }
}

spec fn Run.is_in(self, marks: [Mark], size: Int) -> Bool {
  @before >= 0
    and @after >= 0
    and @before + @after < marks.size
    and @before + @after <= size
    and every at, mark in marks { (mark is none) == (@before <= at < marks.size - @after) }
}

spec fn Run.mark_for(self, marks: [Mark], size: Int, at: Int) -> Mark {
  if at < @before {
    marks.get(at) else none
  } else if at >= size - @after {
    marks.get(at + marks.size - size) else none
  } else {
    none
  }
}
