// The ways to write one phone number, and a check that the way alone never tells two apart.

import partialmask { Entry, PhonePolicy, Policies, Rule, common_policies }
import random

// A country's numbers are drawn from two digits that its prefixes have too.
pub table Country | code: Str | trunk: Str | digits: Str {
  america         | "1"       | ""         | "41"
  russia          | "7"       | "8"        | "87"
  italy           | "39"      | ""         | "03"
  switzerland     | "41"      | "0"        | "41"
  britain         | "44"      | "0"        | "41"
  slovakia        | "421"     | "0"        | "41"
}

// How a number is saved, or written in a mask.
pub type PhoneForm = with_plus | without_plus | without_code | with_trunk | with_exit_code

pub fn PhoneForm.prefix(self, country: Country) -> Text {
  match self {
    :with_plus | :without_plus => country.code
    :without_code => ""
    :with_trunk => country.trunk
    :with_exit_code => "00{country.code}"
  }
}

pub fn PhoneForm.write(self, country: Country, number: Str) -> Text {
  "{if self is :with_plus { "+" } else { "" }}{@prefix(country)}{number}"
}

// What a label has for each of its last digits, which are the number without any prefix.
fn last_marks(label: Str, count: Size) -> List<Char> {
  label.char_list().filter(c => c.is_digit() or c == '•').last_items(count)
}

test "two numbers that aren't tied show different digits at one place after their prefixes" {
  var rng = random.new(each(0..20))
  country = each(Country.all)
  forms = [each(PhoneForm.all), each(PhoneForm.all)]

  // Different prefixes of one length show a difference in the same place, as NOTES.md says.
  prefixes = forms.map(form => form.prefix(country))
  if prefixes[0] != prefixes[1] and prefixes[0].size == prefixes[1].size { return }

  // The second number is the first with one digit drawn again, so often they're the same.
  var digits = List.filled_by(10, _ => Char(country.digits[rng.below(2)]))
  var entries = List<Entry>()
  for form in forms {
    number = digits.map(digit => "{digit}").join("")
    entries.push(Entry { kind: :phone, value: form.write(country, number) })
    digits[rng.below(10)] = Char(country.digits[rng.below(2)])
  }

  rule = Rule { extra: [:all], min_hidden: 5 }
  phone = each(common_policies.phone, PhonePolicy {
    country_code: Rule { standard: [:all] },
    number: rule,
    min_hidden: 0,
  })

  masked = partialmask.mask(entries, Policies { ..common_policies, phone })
  if masked.is_tied(0) { return }

  ours = last_marks(masked.labels[0].text, 10)
  theirs = last_marks(masked.labels[1].text, 10)
  places = List.filled_by(10, at => (ours[at], theirs[at]))
  expect places.any(((one, other)) => one != '•' and other != '•' and one != other)
}
