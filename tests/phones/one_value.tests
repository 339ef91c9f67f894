// All the spellings of a phone number are one value, with one history and one mask.

import partialmask { Entry, Home, Masked, PhonePolicy, Policies, Rule, Tie, common_policies }
import random { Rng }
import ../drawing { pick }
import ../helpers { entries_of, marks_of, mask_common, texts_of }
import ./countries { Country }
import ./writing { Number, draw_earlier_mask, draw_number, each_home, mask_prefixes_at }

test "two spellings of one value tie" {
  masked = mask_common(entries_of(:phone, ["(415) 555-0134", "415.555.0134"]))
  expect texts_of(masked) == ["(•••) •••-••34", "•••.•••.••34"]
  expect masked.ties == [Tie { first: 0, second: 1 }]
}

test "a number isn't told from itself by a (0) after its country code" {
  var entries = entries_of(:phone, ["+44 (0)7700 900123", "+44 7700 900123"])
  if each(false, true) { entries[0].earlier = ["+44 (0)•••• ••••23"] }
  masked = mask_common(entries)
  expect texts_of(masked) == ["+44 •••• ••••23", "+44 •••• ••••23"]
  expect masked.ties == [Tie { first: 0, second: 1 }]
  expect not masked.labels.any(label => label.is_overexposed)
}

// An entry, and the positions that its earlier masks showed.
data Listing { number: Number, entry: Entry, seen: Set<Int> }

fn draw_listing(edit rng: Rng, number: Number, home: Home?) -> Listing {
  masks = List.filled_by(rng.below(4) / 3, _ => {
    draw_earlier_mask(edit rng, number, pick(edit rng, mask_prefixes_at(home)))
  })

  value = number.write(pick(edit rng, number.prefixes_at(home)))
  entry = Entry { kind: :phone, value, earlier: masks.map(mask => mask.text) }
  Listing { number, entry, seen: Set.of(masks.flat_map(mask => mask.shown.keys())) }
}

fn draw_look_alike(edit rng: Rng, number: Number) -> Number {
  at = rng.below(number.rest.size)
  Number { ..number, rest: "{number.rest[..at]}5{number.rest[at + 1..]}" }
}

// One number that's listed three times, and two others that each differ from it in a digit.
fn draw_page(edit rng: Rng, country: Country, home: Home?) -> List<Listing> {
  number = draw_number(edit rng, country)
  numbers = List.filled(3, number) + List.filled_by(2, _ => draw_look_alike(edit rng, number))
  numbers.map(listed => draw_listing(edit rng, listed, home))
}

fn each_policy() -> Policies {
  rule = Rule { standard: [:last(1)], extra: [:all], min_hidden: 3 }
  loose = PhonePolicy { country_code: Rule { extra: [:all] }, number: rule, min_hidden: 4 }
  Policies { ..common_policies, phone: each(common_policies.phone, loose) }
}

fn Masked.marks(self) -> List<(List<Char>, Bool)> {
  @labels.map(label => (marks_of(label.text), label.is_overexposed))
}

fn Masked.has_read_every_mask(self) -> Bool {
  @labels.all(label => label.unreadable_masks.is_empty())
}

test "how numbers are written changes nothing but their labels' punctuation" {
  var rng = random.new(each(0..50))
  country = each(Country.all)
  home = each_home(edit rng, country)
  page = draw_page(edit rng, country, home)
  policies = each_policy()

  masked = partialmask.mask(page.map(listing => listing.entry), policies, home: home)
  plain = page.map(listing => Entry { ..listing.entry, value: listing.number.write("+C ") })
  expected = partialmask.mask(plain, policies, home: home)
  expect masked.marks() == expected.marks() and masked.ties == expected.ties
  expect masked.ties.count(tie => tie.second < 3) == 3
  expect masked.has_read_every_mask() and expected.has_read_every_mask()
}

// The positions that a label shows. Whatever it begins with, it ends where its number does.
fn positions_shown(number: Number, label: Str) -> Set<Int> {
  size = number.code.size + number.rest.size
  marks = marks_of(label)
  Set.of(
    List<Int>
      .filled_by(size, at => at)
      .filter(at => (marks.get(marks.size - size + at) else '•') != '•')
  )
}

test "page after page, all that's shown of one number leaves five digits hidden" {
  var rng = random.new(each(0..50))
  country = each(Country.all)
  var page = draw_page(edit rng, country, country.home())
  number = copy page[0].number
  before = Set.of(page[..3].flat_map(listing => listing.seen.keys()))

  var seen = copy before
  for _ in 0..4 {
    masked =
      partialmask.mask(page.map(listing => listing.entry), common_policies, home: country.home())
    expect masked.has_read_every_mask()
    for at in 0..3 {
      page[at].entry.earlier.push(masked.labels[at].text)
      seen.add_all(positions_shown(number, masked.labels[at].text))
    }

    // New look-alikes try to draw out other digits.
    for edit listing in page[3..] {
      listing = draw_listing(edit rng, draw_look_alike(edit rng, number), country.home())
    }
  }

  shown_in_rest = seen.count(at => at >= number.code.size)
  expect seen == before or shown_in_rest <= max(number.rest.size - 5, 0)
}
