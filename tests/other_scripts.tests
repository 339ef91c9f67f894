// The script of a digit and the width of a letter have no bearing on what's withheld. The model
// says what's right for plain text, and these hold every other way to write it to the same answer.

import partialmask { Detail, Entry, Kind }
import random { Rng }
import unicode
import ./drawing { pick, pick_many }
import ./helpers { mask_common }

// Unicode gives each script's ten digits in a row, from its zero.
const zeros: List<Int> = (unicode.category_ranges("Nd") else panic("it's a category")).chunks(2)
  .list()
  .flat_map(range => List.filled_by((range[1] + 1 - range[0]) / 10, at => range[0] + at * 10))

fn shifted(c: Char, offset: Int) -> Char {
  Char.of(u32(Int(c) + offset)) else panic("it's a digit or a letter")
}

// Writes each digit in the script that has this zero, and each letter in full width.
fn in_script(text: Str, zero: Int) -> Text {
  var written = ""
  for c in text.chars {
    written.push_char(match c {
      '0'..='9' => shifted(c, zero - Int('0'))
      'a'..='z' | 'A'..='Z' => shifted(c, Int('ａ') - Int('a'))
      else => c
    })
  }

  written
}

// Rewrites half of the characters, each in a script of its own.
fn draw_spelling(edit rng: Rng, text: Str) -> Text {
  text.char_list()
    .map(c => if rng.below(2) == 0 { "{c}" } else { in_script("{c}", pick(edit rng, zeros)) })
    .join("")
}

// A nickname that isn't withheld has to show as it was given.
fn is_withheld(kind: Kind, value: Str, nickname: Str) -> Bool {
  details: List<Detail> = [Detail { name: "nickname", text: nickname }]
  label = mask_common([Entry { kind, value, details }]).labels[0]
  expect label.details == if label.withheld.is_empty() { details } else { [] }
  not label.withheld.is_empty()
}

test "every script's digits count as those that they stand for, and as no others" {
  zero = zeros[each(0..zeros.size)]
  for run in ["0123", "3456", "6789", "1032"] {
    expect is_withheld(:card, "0123 4567 8900 0000", in_script(run, zero)) == (run != "1032")
  }
}

test "every full-width letter counts as the plain one, in either case" {
  name = "{shifted('a', each(0..26))}1"
  nickname = in_script(each(name, name.upper_ascii()), Int('0'))
  expect is_withheld(:email, "{name}@x.org", nickname)
  expect is_withheld(:email, "a1@x.org", nickname) == (name == "a1")
}

const digits: List<Text> = ["0", "1", "9"]
const name_pieces: List<Text> = ["a", "Z", "0", "9", ".", "e\u{308}", "I\u{307}", "1\u{332}"]

test "however a detail and an address are written, the same details are withheld" {
  var rng = random.new(each(0..600))
  kind = each(Kind.all)
  choices = if kind is :email { name_pieces } else { digits }
  pieces = pick_many(edit rng, choices, if kind is :email { 1 + rng.below(6) } else { 12 })
  value = pieces.join("") + if kind is :email { "@mail1.org" } else { "" }

  // Some of the value, which may or may not be enough to withhold, and then something else.
  start = rng.below(2) * rng.below(pieces.size)
  nickname = pieces[start..].first_items(2 + rng.below(4)).join(pick(edit rng, ["", "", "-"]))
    + pick_many(edit rng, name_pieces, rng.below(3)).join("")

  spelling = if kind is :email { draw_spelling(edit rng, value) } else { copy value }
  expect is_withheld(kind, spelling, draw_spelling(edit rng, nickname))
    == is_withheld(kind, value, nickname)
}
