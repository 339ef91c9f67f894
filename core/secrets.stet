// Says whether a text spells out something that a mask hides.

import unicode
import ./masking { Mask }
import ./texts
import ./values

// A text may have fewer of a value's characters in a row than this.
const run_size = 4

// The runs and the addresses' names that have a hidden character. They're gathered once, so that
// the time to check a text doesn't depend on the number of values.
pub type Secrets { runs: Set<List<Text>>, names: Set<List<Text>> }

pub fn Secrets.of(masks: [Mask]) -> Secrets {
  claim every text: Text { result.occur_in(text) == gives_away(text, masks) }

  var hidden = Secrets { runs: Set(), names: Set() }
  for at, mask in masks {
    invariant hidden.are_of(masks[..at])

    hidden.runs.extend(hidden_runs(mask))
    if hidden_name(mask) is some(name) { hidden.names.add(name) }
  }

  hidden
}

spec fn Secrets.are_of(self, masks: [Mask]) -> Bool {
  (every run: List<Text> {
    @runs.has(run) == any mask in masks { hidden_runs(mask).has(run) }
  })
    and every name: List<Text> {
      @names.has(name) == any mask in masks { hidden_name(mask) is some(own) and own == name }
    }
}

pub fn Secrets.are_in(self, text: Str) -> Bool {
  claim result == @occur_in(text)

  runs_in(text).any(run => @runs.has(run)) or words_in(text).any(word => @names.has(word))
}

pub spec fn Secrets.occur_in(self, text: Str) -> Bool {
  opaque
  (any run in runs_in(text) { @runs.has(run) }) or (any word in words_in(text) { @names.has(word) })
}

// Whether a text has a run or a name of which one of the masks hides something.
pub spec fn gives_away(text: Text, masks: [Mask]) -> Bool {
  opaque
  any mask in masks { spells_out(text, mask) }
}

spec fn spells_out(text: Text, mask: Mask) -> Bool {
  (any run in runs_in(text) { hidden_runs(mask).has(run) })
    or (hidden_name(mask) is some(name) and words_in(text).has(name))
}

fn hidden_runs(mask: Mask) -> List<List<Text>> {
  characters = mask.subject.value.characters.map(character => plain(character))
  run_positions(characters)
    .filter(run => run.any(at => not mask.shown.has(at)))
    .map(run => run.map(at => characters[at]))
}

fn hidden_name(mask: Mask) -> List<Text>? {
  value = mask.subject.value
  if value.kind is not :email { return none }
  for at in 0..value.head_size {
    if not mask.shown.has(at) { return value.part(:head).map(character => plain(character)) }
  }

  none
}

fn runs_in(text: Str) -> List<List<Text>> {
  characters = plain_characters(text)
  run_positions(characters).map(run => run.map(at => characters[at]))
}

fn words_in(text: Str) -> List<List<Text>> {
  plain_characters(text)
    .split_where(character => not is_letter_or_digit(character))
    .map(word => copy word)
}

fn plain_characters(text: Str) -> List<Text> {
  texts.lowercase_characters(without_full_width(texts.tidy(text)))
    .map(character => plain(character))
}

// The positions of each run of letters and digits, skipping whatever is between them.
fn run_positions(characters: [Text]) -> List<List<Int>> {
  claim every run in result {
    every at in run { 0 <= at < characters.size }
  }

  var counted = List<Int>(), runs = List<List<Int>>()
  for at, character in characters {
    if not is_letter_or_digit(character) { continue }
    counted.push(at)
    if counted.size >= run_size { runs.push(copy counted.last_items(run_size)) }
  }

  runs
}

fn is_letter_or_digit(character: Str) -> Bool {
  character.chars.any(c => unicode.is_letter(c) or unicode.is_digit(c))
}

// Returns the form in which a lowercase character is matched. An accent makes a different letter,
// but a digit reads the same in any script, or if it's underlined or on a keycap.
fn plain(character: Str) -> Text {
  if character.is_ascii() { return character }
  for c in character.chars {
    if unicode.digit_value(c) is some(digit) { return "{digit}" }
  }

  // İ loses its dot in lower case, but not in full width. Going by the capital makes those agree.
  capital = without_full_width(character).upper_ascii()
  if capital == character { capital } else { texts.lowercase(capital) }
}

// Replaces each full-width letter with the plain one.
fn without_full_width(text: Str) -> Text {
  var narrow = ""
  for c in text.chars {
    is_wide = c is 'Ａ'..='Ｚ' | 'ａ'..='ｚ'
    narrow.push_char(if is_wide { Char(u8(Int(c) - Int('Ａ') + Int('A'))) } else { c })
  }

  narrow
}
