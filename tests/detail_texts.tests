// Writes details from words that are known, among characters that a reader can't make out. The
// writer knows how each has to show, and ties and withholding have to follow from the words alone.

import partialmask { Detail, Entry, Masked }
import random { Rng }
import unicode
import ./drawing { pick_many }
import ./helpers { mask_common }

fn characters_in(ranges: [(Int, Int)]) -> List<Text> {
  ranges.flat_map(((first, last)) => {
    List.filled_by(last + 1 - first, at => "{Char.of(u32(first + at)) else panic("it's valid")}")
  })
}

// All of Unicode's control characters and spaces.
const blanks = characters_in([
  (0, 0x20),
  (0x7f, 0xa0),
  (0x1680, 0x1680),
  (0x2000, 0x200a),
  (0x2028, 0x2029),
  (0x202f, 0x202f),
  (0x205f, 0x205f),
  (0x3000, 0x3000),
])

// Lists one card with each text, as a standard detail or an extra one. The card hides 4111, and the
// address that comes last hides zoë.
fn mask_with_details(name: Str, texts: [Text]) -> Masked {
  cards = texts.map(text => {
    Entry { kind: :card, value: "4111 2222 3333 1234", details: [Detail { name, text }] }
  })

  mask_common(cards + [Entry { kind: :email, value: "zoë@x.org" }])
}

fn Masked.shown(self, entry: Size) -> List<Text> {
  @labels[entry].details.map(detail => detail.text)
}

test "every space and control character shows as one plain space, and only between words" {
  blank = blanks[each(0..blanks.size)].repeat(each(1, 2))
  masked = mask_with_details("nickname", ["{blank}My{blank}card{blank}", blank])
  expect masked.shown(0) == ["My card"]
  expect masked.shown(1).is_empty() and masked.labels[1].withheld.is_empty()
}

const shapers: List<Text> = ["\u{200c}", "\u{200d}", "\u{fe0f}"]

test "of all the invisible characters only three show, and never at the start of a word" {
  for character in characters_in([(0, 0xd7ff), (0xe000, 0x1ffff), (0xe0000, 0xe0fff)]) {
    if not character.chars.all(c => unicode.is_default_ignorable(c)) { continue }

    kept = if shapers.has(character) { character[..] } else { "" }
    masked = mask_with_details("nickname", ["_M_y_ _ _card_".replace("_", character), "My card"])
    expect masked.shown(0) == ["M_y_ card_".replace("_", kept)] and masked.is_tied(0)
  }
}

// A detail as it's typed, as it has to show, and as it reads.
data Written { typed: Text, shown: Text, reading: Text }

fn draw_invisibles(edit rng: Rng) -> List<Text> {
  pick_many(edit rng, shapers + ["\u{ad}", "\u{200b}", "\u{202e}", "\u{fe0e}"], rng.below(3))
}

fn draw_gap(edit rng: Rng, min_size: Size) -> Text {
  pick_many(edit rng, blanks, min_size + rng.below(3))
    .map(blank => blank + draw_invisibles(edit rng).join(""))
    .join("")
}

fn draw_written(edit rng: Rng) -> Written {
  words = pick_many(edit rng, ["my", "My", "mymy", "4111", "Zoe\u{308}"], rng.below(3))
  var typed = draw_invisibles(edit rng).join(""), shown = ""
  for at, word in words {
    typed += draw_gap(edit rng, min(at, 1))
    if at > 0 { shown += " " }
    for c in word.chars {
      invisibles = draw_invisibles(edit rng)
      typed += "{c}{invisibles.join("")}"
      shown += "{c}{invisibles.filter(invisible => shapers.has(invisible)).join("")}"
    }
  }

  Written { typed: typed + draw_gap(edit rng, 0), shown, reading: words.join(" ") }
}

fn Written.is_secret(self) -> Bool { @reading.contains("4111") or @reading.contains("Zoe") }

test "details show, tie and are withheld as they read, however they were typed" {
  var rng = random.new(each(0..2000))
  name = each("nickname", "holder")
  pair = List.filled_by(2, _ => draw_written(edit rng))
  masked = mask_with_details(name, pair.map(written => written.typed))

  are_usable = pair.map(written => not written.reading.is_empty() and not written.is_secret())
  are_apart =
    are_usable == [true, true] and not pair[0].reading.equals_no_case_ascii(pair[1].reading)
  expect masked.is_tied(0) == not are_apart
  for at, written in pair {
    is_shown = are_usable[at] and (name == "nickname" or are_apart)
    expect masked.shown(at) == if is_shown { [written.shown] } else { [] }
    expect masked.labels[at].withheld.has(name) == written.is_secret()
  }
}
