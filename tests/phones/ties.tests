// When two phone numbers tie. The way that they're written never tells them apart by itself.

import partialmask { Entry, PhonePolicy, Policies, Rule, common_policies }
import random
import ../helpers { marks_of }
import ./countries { PhoneForm, countries_for_no_home }

test "two numbers that aren't tied show different digits at one place after their prefixes" {
  var rng = random.new(each(0..20))
  country = each(countries_for_no_home)
  forms = [each(PhoneForm.all), each(PhoneForm.all)]

  // Different prefixes of one length show a difference in the same place, as NOTES.md says.
  prefixes = forms.map(form => form.prefix(country))
  if prefixes[0] != prefixes[1] and prefixes[0].size == prefixes[1].size { return }

  // The second number is the first with one digit drawn again, so often they're the same.
  var digits = List.filled_by(10, _ => Char(country.two_digits[rng.below(2)]))
  var entries = List<Entry>()
  for form in forms {
    number = digits.map(digit => "{digit}").join("")
    entries.push(Entry { kind: :phone, value: form.write(country, number) })
    digits[rng.below(10)] = Char(country.two_digits[rng.below(2)])
  }

  rule = Rule { extra: [:all], min_hidden: 5 }
  phone = each(common_policies.phone, PhonePolicy {
    country_code: Rule { standard: [:all] },
    number: rule,
    min_hidden: 0,
  })

  masked = partialmask.mask(entries, Policies { ..common_policies, phone })
  if masked.is_tied(0) { return }

  // The last ten marks are the number without any prefix.
  ours = marks_of(masked.labels[0].text).last_items(10)
  theirs = marks_of(masked.labels[1].text).last_items(10)
  places = List.filled_by(10, at => (ours[at], theirs[at]))
  expect places.any(((one, other)) => one != '•' and other != '•' and one != other)
}
