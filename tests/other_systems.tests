// Writes masks as other systems do, from a known set of positions, and checks that reading one
// never counts fewer than it showed. The values have few different characters, so that a wrong
// reading often fits too.

import partialmask { CardPolicy, EmailPolicy, Entry, Kind, PhonePolicy, Policies, Rule }
import random { Rng }
import /core/earlier
import /core/values
import ./drawing { pick, pick_many }
import ./helpers { characters_of, marks_of }
import ./phones/countries { PhoneForm, countries_for_no_home }

const case_count = 4000

data Style {
  hider: Text,
  run_size: Size?,  // None for one hider in place of each character.
}

// `shown` has the positions that the mask's writer let through.
data Sample {
  kind: Kind,
  value: Text,
  size: Size,
  mask: Text = "",
  shown: Set<Int> = Set(),
  passes_for_label: Bool = false,  // If so, it's misread, as NOTES.md says.
}

fn draw_style(edit rng: Rng, hiders: [Str]) -> Style {
  Style {
    hider: pick(edit rng, hiders),
    run_size: if rng.below(3) == 0 { none } else { 1 + rng.below(12) },
  }
}

// Adds a mask of some characters, the first of which is at position `start`.
fn Sample.write(edit self, edit rng: Rng, characters: [Text], start: Int, style: Style) {
  var pieces = List<(Text, Int?)>()
  if style.run_size is some(run_size) {
    front = rng.below(min(characters.size, 6) + 1)
    back = rng.below(min(characters.size - front, 4) + 1)
    for at in 0..front { pieces.push((characters[at], at)) }
    pieces.grow_by(run_size, (style.hider, none))
    for at in characters.size - back..characters.size { pieces.push((characters[at], at)) }
  } else {
    for at, character in characters {
      pieces.push(if rng.below(3) == 0 { (character, some(at)) } else { (style.hider, none) })
    }
  }

  for (text, position) in pieces {
    @mask.add(text)
    if position is some(at) { @shown.add(start + at) }
    if @kind is not :email { @mask.add(pick(edit rng, ["", "", "", " ", "-", ".", ") "])) }
  }
}

const number_hiders = ["*", "•", "x", "X"]

fn draw_card(edit rng: Rng) -> Sample {
  digits = pick_many(edit rng, ["4", "1"], 7 + rng.below(13))
  var sample = Sample { kind: :card, value: digits.join(""), size: digits.size }
  sample.write(edit rng, digits, 0, draw_style(edit rng, number_hiders))
  sample
}

fn draw_phone(edit rng: Rng, saved: PhoneForm, masked: PhoneForm) -> Sample {
  country = pick(edit rng, countries_for_no_home)
  number =
    pick_many(edit rng, [country.two_digits[..1], country.two_digits[1..]], 1 + rng.below(10))
  style = draw_style(edit rng, number_hiders)

  digits = characters_of(saved.prefix(country)) + number
  value = saved.write(country, number.join(""))
  var sample = Sample { kind: :phone, value, size: digits.size }
  if masked is :with_plus { sample.mask.add("+") }

  // The two end together, and a prefix that only the mask has is no part of the value.
  in_mask = characters_of(masked.prefix(country)) + number
  sample.write(edit rng, in_mask, digits.size - in_mask.size, style)
  shares_prefix = (saved is :with_trunk) == (masked is :with_trunk)
  first_shared = if shares_prefix { 0 } else { digits.size - number.size }
  sample.shown.retain(at => at >= first_shared)

  // Bullets that bring a mask to the number's full length make it look just like one of our labels.
  marks = marks_of(sample.mask).size
  sample.passes_for_label = saved is not :with_plus
    and masked is not :with_plus
    and style.hider == "•"
    and in_mask.size != sample.size
    and marks == sample.size
  sample
}

fn draw_address(edit rng: Rng, alphabet: [Text], hiders: [Str]) -> Sample {
  name = pick_many(edit rng, alphabet, 1 + rng.below(8))
  domain = pick_many(edit rng, alphabet, 1 + rng.below(8))
  value = "{name.join("")}@{domain.join("")}"

  var sample = Sample { kind: :email, value, size: name.size + domain.size }
  sample.write(edit rng, name, 0, draw_style(edit rng, hiders))
  sample.mask.add("@")
  sample.write(edit rng, domain, name.size, draw_style(edit rng, hiders))
  if rng.below(2) == 0 { sample.mask = sample.mask.upper_ascii() }
  sample
}

fn Sample.counted(self) -> Set<Int>? {
  spelling = values.parse(@kind, @value) else panic("a drawn value is valid")
  Set.of(try earlier.positions_shown(spelling.value, @mask))
}

// These masks have only one reading.
fn each_clear_sample(seed: Int) -> Sample {
  var rng = random.new(seed)
  match each(0..4) {
    0 => draw_card(edit rng)
    1 => draw_phone(edit rng, :with_plus, :with_plus)
    2 => draw_address(edit rng, ["a", "x", ".", "é", "q\u{308}"], ["*", "•"])
    else => draw_address(edit rng, ["a", "*"], ["•"])
  }
}

fn each_phone_with_no_plus(seed: Int) -> Sample {
  var rng = random.new(seed)
  draw_phone(edit rng, :with_plus, each(PhoneForm.without_plus, PhoneForm.without_code))
}

test "a mask with one reading counts as exactly what it showed" {
  sample = each_clear_sample(each(0..case_count))
  expect sample.counted() == sample.shown
}

test "a phone mask with no plus counts as at least what it showed" {
  sample = each_phone_with_no_plus(each(0..case_count))
  expect sample.counted() is some(counted) and counted.has_all(sample.shown)
}

// These may have several readings, or none.
fn each_doubtful_sample(seed: Int, address_hiders: [Str]) -> Sample {
  var rng = random.new(seed)
  if each(true, false) {
    return draw_phone(edit rng, each(PhoneForm.all), each(PhoneForm.all))
  }

  // A hider that the address has too can't be told from the real character.
  draw_address(edit rng, ["a", "*", "x"], address_hiders)
}

test "a doubtful mask is refused, or counts as at least what it showed" {
  sample = each_doubtful_sample(each(0..case_count), ["*", "x"])
  if sample.passes_for_label { return }
  if sample.counted() is some(counted) { expect counted.has_all(sample.shown) }
}

test "a new label and another system's mask leave enough hidden, or the label adds nothing" {
  seed = each(0..case_count / 8)
  sample = if each(true, false) {
    each_clear_sample(seed)
  } else {
    each_doubtful_sample(seed, ["*"])
  }

  if sample.passes_for_label { return }

  // The standard mask takes all of the room that it finds. Below 0, the mask showed too much.
  room = each(-1, 0, 2)
  min_hidden = max(sample.size - sample.shown.size - room, 0)
  rule = Rule { standard: [if seed % 2 == 0 { :all } else { :last(99) }] }
  policies = Policies {
    card: CardPolicy { issuer: rule, account: rule, min_hidden },
    phone: PhonePolicy { country_code: rule, number: rule, min_hidden },
    email: EmailPolicy { name: rule, domain: rule, min_hidden },
  }

  // With words around it, a mask can't be read, but it shows just as much.
  shown_before = each(copy sample.mask, "saved as {sample.mask} in May")
  entry = Entry { kind: sample.kind, value: sample.value, earlier: [shown_before] }
  label = partialmask.mask([entry], policies).labels[0].text

  var together = copy sample.shown
  for at, c in label.char_list().filter(c => c is not '+' | ' ' | '@' | '\u{308}') {
    if c != '•' { together.add(at) }
  }

  expect sample.size - together.size >= min_hidden or together == sample.shown
}
