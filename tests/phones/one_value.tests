// Writes one phone number, and its masks, in each of the ways that people do. The writer knows
// which of the number's digits each mark stands for, and calls none of the package's code.

import partialmask { Entry, Home, Masked, PhonePolicy, Policies, Rule, common_policies }
import random { Rng }
import /core/earlier
import /core/values
import ../drawing { pick, pick_many }
import ../helpers { characters_of, marks_of }
import ./countries { Country }

const case_count = 200

// A position counts the digits of the code, and then those of the rest.
data Number { code: Text, rest: Text }

fn draw_number(edit rng: Rng, country: Country) -> Number {
  rest = pick_many(edit rng, characters_of(country.digits), 4 + rng.below(7))
  Number { code: country.code, rest: rest.join("") }
}

// What comes before the rest of a number, with a C for its country code.
const plus_prefixes: List<Text> = ["+C ", "+C", "+C (0)", "+C(0) ", "(+C) (0)-"]
const mask_prefixes: List<Text> = ["+C ", "+C (0)", "C ", "C (0)", "", "0", "8 ", "00C ", "00C (0)"]

fn mask_prefixes_at(home: Home?) -> List<Text> {
  local = home else return mask_prefixes
  mask_prefixes + [trunk_of(local), "{local.exit_code} C ", "{local.exit_code} C (0)"]
}

// To show America's trunk prefix is to show its code.
fn trunk_of(home: Home) -> Text {
  if home.trunk_prefix == home.country_code { "C " } else { home.trunk_prefix }
}

// The ways to save a number that leave no doubt which number it is.
fn Number.prefixes_at(self, home: Home?) -> List<Text> {
  local = home else return plus_prefixes
  var prefixes = plus_prefixes + ["{local.exit_code}C", "({local.exit_code} C) (0)"]
  if local.country_code != @code { return prefixes }

  if not local.trunk_prefix.is_empty() {
    trunk = trunk_of(local)
    if not "{local.trunk_prefix}{@rest}".starts_with(local.exit_code) { prefixes.push(trunk) }
    if not "{local.trunk_prefix}0{@rest}".starts_with(local.exit_code) {
      prefixes.push("{trunk}(0)")
    }
  }

  others = [local.exit_code, local.trunk_prefix, local.country_code]
  if not others.any(other => not other.is_empty() and @rest.starts_with(other)) {
    prefixes.push("")
  }

  prefixes
}

// Half of the homes are in the number's own country.
fn each_home(edit rng: Rng, country: Country) -> Home? {
  other = pick(edit rng, Country.all)
  each(none, some((if rng.below(2) == 0 { country } else { other }).home()))
}

// Each character of a number as it's written, with its position if it's one of the number's own.
fn Number.spell(self, prefix: Str) -> List<(Char, Int?)> {
  var spelled = List<(Char, Int?)>()
  for c in prefix.chars {
    if c != 'C' {
      spelled.push((c, none))
      continue
    }

    for at, digit in @code.char_list() { spelled.push((digit, at)) }
  }

  for at, digit in @rest.char_list() { spelled.push((digit, @code.size + at)) }
  spelled
}

fn Number.write(self, prefix: Str) -> Text { "{prefix.replace("C", @code)}{@rest}" }

data EarlierMask { text: Text = "", shown: Set<Int> = Set() }

// Hides each digit with a mark of its own, prefix and all, or else the middle with one run of
// stars.
fn draw_mask(edit rng: Rng, number: Number, prefix: Str) -> EarlierMask {
  spelled = number.spell(prefix)
  has_one_run = rng.below(2) == 0
  run_start = rng.below(spelled.size) + (prefix.find('+') else -1) + 1
  run_end = max(run_start, spelled.size - rng.below(5))

  var mask = EarlierMask {}
  for at, (c, position) in spelled {
    if has_one_run and at == run_start { mask.text.add("*".repeat(1 + rng.below(12))) }
    if has_one_run and run_start <= at < run_end { continue }

    if c.is_digit() and not has_one_run and rng.below(3) > 0 {
      mask.text.add("•")
    } else {
      mask.text.push_char(c)
      if position is some(shown) { mask.shown.add(shown) }
    }
  }

  mask
}

test "a mask in any form is accepted, counts all that it showed, and is sure of no more" {
  var rng = random.new(each(0..case_count))
  country = each(Country.all)
  home = each_home(edit rng, country)
  number = draw_number(edit rng, country)

  // A label from before there was a home is written as its entry is.
  saved = pick(edit rng, number.prefixes_at(home))
  prefixes = mask_prefixes_at(home) + [copy saved]
  mask = draw_mask(edit rng, number, prefixes[each(0..prefixes.size)])

  spelling = values.parse(:phone, number.write(saved), home) else panic("a drawn number is valid")
  expect earlier.positions_shown(spelling.value, mask.text, home) is some(counted)
    and Set.of(counted).has_all(mask.shown)
  expect mask.shown.has_all(Set.of(earlier.positions_surely_shown(spelling.value, mask.text, home)))
}

// An entry, and the positions that its earlier masks showed.
data Listing { number: Number, entry: Entry, seen: Set<Int> }

fn draw_listing(edit rng: Rng, number: Number, home: Home?) -> Listing {
  masks = List.filled_by(rng.below(4) / 3, _ => {
    draw_mask(edit rng, number, pick(edit rng, mask_prefixes_at(home)))
  })

  value = number.write(pick(edit rng, number.prefixes_at(home)))
  entry = Entry { kind: :phone, value, earlier: masks.map(mask => mask.text) }
  Listing { number, entry, seen: Set.of(masks.flat_map(mask => mask.shown.keys())) }
}

fn draw_look_alike(edit rng: Rng, number: Number) -> Number {
  at = rng.below(number.rest.size)
  Number { ..number, rest: "{number.rest[..at]}5{number.rest[at + 1..]}" }
}

// One number that's listed three times, and two others that each differ from it in a digit.
fn draw_page(edit rng: Rng, country: Country, home: Home?) -> List<Listing> {
  number = draw_number(edit rng, country)
  numbers = List.filled(3, number) + List.filled_by(2, _ => draw_look_alike(edit rng, number))
  numbers.map(listed => draw_listing(edit rng, listed, home))
}

fn each_policy() -> Policies {
  rule = Rule { standard: [:last(1)], extra: [:all], min_hidden: 3 }
  loose = PhonePolicy { country_code: Rule { extra: [:all] }, number: rule, min_hidden: 4 }
  Policies { ..common_policies, phone: each(common_policies.phone, loose) }
}

fn Masked.marks(self) -> List<(List<Char>, Bool)> {
  @labels.map(label => (marks_of(label.text), label.is_overexposed))
}

fn Masked.has_read_every_mask(self) -> Bool {
  @labels.all(label => label.unreadable_masks.is_empty())
}

test "how numbers are written changes nothing but their labels' punctuation" {
  var rng = random.new(each(0..case_count / 4))
  country = each(Country.all)
  home = each_home(edit rng, country)
  page = draw_page(edit rng, country, home)
  policies = each_policy()

  masked = partialmask.mask(page.map(listing => listing.entry), policies, home: home)
  plain = page.map(listing => Entry { ..listing.entry, value: listing.number.write("+C ") })
  expected = partialmask.mask(plain, policies, home: home)
  expect masked.marks() == expected.marks() and masked.ties == expected.ties
  expect masked.ties.count(tie => tie.second < 3) == 3
  expect masked.has_read_every_mask() and expected.has_read_every_mask()
}

// The positions that a label shows. Whatever it begins with, it ends where its number does.
fn Number.shown_by(self, label: Str) -> Set<Int> {
  size = @code.size + @rest.size
  marks = marks_of(label)
  Set.of(
    List<Int>
      .filled_by(size, at => at)
      .filter(at => (marks.get(marks.size - size + at) else '•') != '•')
  )
}

test "page after page, all that's shown of one number leaves five digits hidden" {
  var rng = random.new(each(0..case_count / 4))
  country = each(Country.all)
  var page = draw_page(edit rng, country, country.home())
  number = copy page[0].number
  before = Set.of(page[..3].flat_map(listing => listing.seen.keys()))

  var seen = copy before
  for _ in 0..4 {
    masked =
      partialmask.mask(page.map(listing => listing.entry), common_policies, home: country.home())
    expect masked.has_read_every_mask()
    for at in 0..3 {
      page[at].entry.earlier.push(masked.labels[at].text)
      seen.add_all(number.shown_by(masked.labels[at].text))
    }

    // New look-alikes try to draw out other digits.
    for edit listing in page[3..] {
      listing = draw_listing(edit rng, draw_look_alike(edit rng, number), country.home())
    }
  }

  shown_in_rest = seen.count(at => at >= number.code.size)
  expect seen == before or shown_in_rest <= max(number.rest.size - 5, 0)
}

// A label used to have a mark for each digit of its entry's text, however odd that was.
test "an old label of any number that's still valid is accepted, and its last digits count" {
  var rng = random.new(each(0..case_count * 10))
  home = each_home(edit rng, pick(edit rng, Country.all))
  pieces: List<Text> = [
    "0", "00", "1", "011", "44", "8", "10", "6", "7", "(0)", "(0)", "(", ")", " ", "-",
  ]
  text = each("", "+") + pick_many(edit rng, pieces, 1 + rng.below(8)).join("")
  value = (values.parse(:phone, text, home) else return).value
  label =
    text.char_list().map(c => if c.is_digit() and rng.below(2) == 0 { "•" } else { "{c}" }).join("")

  counted = earlier.positions_shown(value, label, home) else panic("{label} is refused for {text}")
  tail = marks_of(label).last_items(value.part(:tail).size).map(mark => mark != '•')
  for at, is_shown in tail {
    expect counted.has(value.size() - tail.size + at) or not is_shown
  }
}
