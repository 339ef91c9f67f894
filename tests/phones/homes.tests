// Which homes are accepted, and how each reads a phone number.

import partialmask { Entry, Home, Masked, Problem }
import ../helpers { entries_of, mask_common, texts_of, ties_of }
import ./countries { Country }

const britain = Country.britain.home()

test "a home needs one whole country code, an exit code, and nothing but digits" {
  home = each(
    Home { ..britain, country_code: each("4", "447", "+44", "", "35", "12", "044", "4 ", "٤٤") },
    Home { ..britain, trunk_prefix: "(0)" },
    Home { ..britain, exit_code: each("", "+") },
  )
  expect mask_common([], home: home) fails :invalid_home
  expect "{Problem.invalid_home}"
    == "a home needs one whole country code and an exit code, and only digits"

  country_code = each("1", "7", "39", "353")
  expect mask_common([], home: Home { ..britain, country_code, trunk_prefix: "" }).is_optimal
}

// No label here is overexposed.
fn mask_at(country: Country, entries: [Entry]) -> Masked {
  masked = mask_common(entries, country.home())
  expect not masked.labels.any(label => label.is_overexposed)
  masked
}

test "with a home, a trunk prefix and an exit code give the + form" {
  numbers: List<Text> = ["+44 7700 900123", "07700 900123", "0044 7700 900123", "07700 900223"]
  masked = mask_at(:britain, entries_of(:phone, numbers))
  expect texts_of(masked)
    == ["+44 •••• •••123", "+44 •••• •••123", "+44 •••• •••123", "+44 •••• •••223"]
  expect ties_of(masked) == [(0, 1), (0, 2), (1, 2)]
  expect texts_of(mask_at(:america, entries_of(:phone, ["011 44 7700 900123"])))
    == ["+44 •••• ••••23"]
}

test "with a home, a number that's listed with and without its code has one history" {
  var entries = entries_of(:phone, ["+1 415 555 0134", "(415) 555-0134", "(415) 555-0234"])
  entries[0].earlier = ["+1 415 ••• ••34"]
  masked = mask_at(:america, entries)
  expect texts_of(masked) == ["+1 ••• ••• ••34", "+1 (•••) •••-••34", "+1 (•••) •••-••34"]
  expect ties_of(masked) == [(0, 1), (0, 2), (1, 2)]
}

test "labels from before a home was given still count" {
  var entries = entries_of(:phone, ["07700 900123", "07700 901123"])
  entries[0].earlier = ["•77•• ••••23", "••••• •••123"]
  masked = mask_at(:britain, entries)
  expect texts_of(masked) == ["+44 •••• ••••23", "+44 •••• ••••23"] and ties_of(masked) == [(0, 1)]

  entry = Entry { kind: :phone, value: "0044 7700 900123", earlier: ["••4• •••• ••••23"] }
  expect texts_of(mask_at(:britain, [entry])) == ["+44 •••• ••••23"]
}

test "a home with no trunk prefix keeps a number's first 0" {
  masked = mask_at(:italy, entries_of(:phone, ["06 1234 5678", "+39 06 1234 5678"]))
  expect texts_of(masked) == ["+39 •• •••• ••78", "+39 •• •••• ••78"]
    and ties_of(masked) == [(0, 1)]
}

test "a number that begins with the home's country code is read as with no home" {
  expect texts_of(mask_at(:britain, entries_of(:phone, ["447700900123"]))) == ["••••••••••23"]
}

test "an area code that begins with the trunk prefix is misread if it's saved without one" {
  expect texts_of(mask_at(:russia, entries_of(:phone, ["8 812 555-01-34"]))) == ["+7 ••• •••-••-34"]
  expect texts_of(mask_at(:russia, entries_of(:phone, ["812 555-01-34"]))) == ["+7 •• •••-••-34"]
}

test "with a home, a number needs a digit after its country code" {
  entries = entries_of(:phone, [each("0", "00", "0044", "0044 (0)", "", "()")])
  expect mask_common(entries, home: britain) fails :invalid_value(0)
}
