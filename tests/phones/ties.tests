// When two phone numbers tie. The way that they're written never tells them apart by itself.

import partialmask { Entry, PhonePolicy, Policies, Rule, Tie, common_policies }
import random
import ../helpers { entries_of, labels_of, marks_of, mask_common, texts_of }
import ./countries { PhoneForm, countries_for_no_home }

test "a missing country code tells nothing" {
  masked = mask_common(entries_of(:phone, ["+1 415 555 0134", "415 555 0134"]))
  expect texts_of(masked) == ["+1 ••• ••• ••34", "••• ••• ••34"]
  expect masked.ties == [Tie { first: 0, second: 1 }]
  expect labels_of(:phone, ["+1 415 555 0134", "415 555 0734"])
    == ["+1 ••• ••• •134", "••• ••• •734"]
}

// Both numbers are 415 numbers, so the 4 of one and the 1 of the other are no way to choose.
test "one number's prefix doesn't tell it from another's first digit" {
  expect labels_of(:phone, ["+1 415 555 0134", "1 415 777 0734"])
    == ["+1 ••• ••• •134", "• ••• ••• •734"]

  masked = mask_common(entries_of(:phone, ["+44 7700 900123", "07700 900123"]))
  expect texts_of(masked) == ["+44 •••• ••••23", "••••• ••••23"]
  expect masked.ties == [Tie { first: 0, second: 1 }]
}

test "numbers of different lengths are told apart after their prefixes" {
  expect labels_of(:phone, ["+1 415 555 0134", "1 212 555 0134"])
    == ["+1 4•• ••• ••34", "1 2•• ••• ••34"]
  expect labels_of(:phone, ["+44 7700 900123", "020 7946 0123"])
    == ["+44 7••• ••••23", "02• •••• ••23"]
  expect labels_of(:phone, ["030 1234567", "0171 1234567"]) == ["03• •••••67", "01•• •••••67"]
}

test "two numbers that aren't tied show different digits at one place after their prefixes" {
  var rng = random.new(each(0..20))
  country = each(countries_for_no_home)
  forms = [each(PhoneForm.all), each(PhoneForm.all)]

  // Different prefixes of one length show a difference in the same place, as NOTES.md says.
  prefixes = forms.map(form => form.prefix(country))
  if prefixes[0] != prefixes[1] and prefixes[0].size == prefixes[1].size { return }

  // The second number is the first with one digit drawn again, so often they're the same.
  var digits = List.filled_by(10, _ => Char(country.two_digits[rng.below(2)]))
  var entries = List<Entry>()
  for form in forms {
    number = digits.map(digit => "{digit}").join("")
    entries.push(Entry { kind: :phone, value: form.write(country, number) })
    digits[rng.below(10)] = Char(country.two_digits[rng.below(2)])
  }

  rule = Rule { extra: [:all], min_hidden: 5 }
  phone = each(common_policies.phone, PhonePolicy {
    country_code: Rule { standard: [:all] },
    number: rule,
    min_hidden: 0,
  })

  masked = partialmask.mask(entries, Policies { ..common_policies, phone })
  if masked.is_tied(0) { return }

  // The last ten marks are the number without any prefix.
  ours = marks_of(masked.labels[0].text).last_items(10)
  theirs = marks_of(masked.labels[1].text).last_items(10)
  places = List.filled_by(10, at => (ours[at], theirs[at]))
  expect places.any(((one, other)) => one != '•' and other != '•' and one != other)
}
