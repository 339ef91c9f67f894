// How an earlier mask of a phone number is read, with its prefixes or without them.

import partialmask { Entry, Label, PhonePolicy, Policies, Rule, common_policies }
import random
import /core/earlier
import /core/histories { History }
import /core/values
import ../drawing { pick, pick_many }
import ../helpers { entries_of, marks_of, mask_common, texts_of }
import ./countries { Country }
import ./writing { draw_earlier_mask, draw_number, each_home, mask_prefixes_at }

test "a national mask is read as showing what follows its trunk prefix" {
  (shown_before, first, second, tie_count) = each(
    ("07*** ***123", "+44 •••• ••0•23", "+44 •••• ••1•23", 0),
    ("077** ***123", "+44 •••• ••••23", "+44 •••• ••••23", 1),
  )
  var entries = entries_of(:phone, ["+44 7700 900123", "+44 7700 901123"])
  entries[0].earlier = [shown_before]
  masked = mask_common(entries)
  expect texts_of(masked) == [first, second] and masked.ties.size == tie_count
  expect not masked.labels.any(label => label.is_overexposed)
}

test "a mask with no country code uses up room, even if the number is saved with no plus" {
  number = Rule { standard: [:first(2), :last(2)], extra: [:all], min_hidden: 8 }
  policies = Policies { ..common_policies, phone: PhonePolicy { ..common_policies.phone, number } }
  entry = Entry { kind: :phone, value: "919876543210", earlier: ["9XXXXXXX10"] }
  expect texts_of(partialmask.mask([entry], policies)) == ["9•••••••••10"]
}

// Each mask left out the number's prefix, and showed a digit that happens to match the first.
test "a mask that leaves out any prefix of a number with no plus uses up room" {
  (value, shown_before, min_hidden, expected) = each(
    ("8 812 555 0134", "8** ***-**-34", 8, "• ••• ••• ••34"),
    ("0039 06 1234 5678", "0* **** **78", 11, "•••• •• •••• ••78"),
    ("919876543210", "9*********10", 9, "••••••••••10"),
  )
  number = Rule { standard: [:first(1), :last(2)] }
  phone = PhonePolicy { country_code: Rule {}, number, min_hidden }
  entry = Entry { kind: :phone, value, earlier: [shown_before] }
  expect texts_of(partialmask.mask([entry], Policies { ..common_policies, phone })) == [expected]
}

// The mask showed the number's own first digit, but it also fits the country code's.
test "an overexposed label doesn't show a digit that was only perhaps seen" {
  rule = Rule { standard: [:all] }
  phone = PhonePolicy { country_code: rule, number: rule, min_hidden: 9 }
  entry = Entry { kind: :phone, value: "+91 98765 43210", earlier: ["9XXXXXXX10"] }
  expect texts_of(partialmask.mask([entry], Policies { ..common_policies, phone }))
    == ["+•• ••••• •••10"]
  expect texts_of(mask_common([Entry { ..entry, earlier: ["9XXX543210"] }])) == ["+•• ••••• •••10"]
}

test "a mask may have the home's own prefixes, if there is one" {
  shown_before = each("011 44 77** ***123", "1 77** ***123")
  var entries = entries_of(:phone, ["+44 7700 900123", "+44 7700 901123"])
  entries[0].earlier = [shown_before]
  at_home = mask_common(entries, Country.america.home())
  expect at_home.is_tied(0) and at_home.labels[0].unreadable_masks.is_empty()

  elsewhere = mask_common(entries, home: each(none, some(Country.britain.home())))
  expect elsewhere.labels[0].unreadable_masks == [0]
}

test "a trunk prefix that's also the country code surely shows that code" {
  entry = Entry { kind: :phone, value: "+1 415 555 0134", earlier: ["1 415 555 0134"] }
  expect mask_common([entry], Country.america.home()).labels
    == [Label { text: "+1 ••• ••• ••34", is_overexposed: true }]
}

test "a mask in any form is accepted, counts all that it showed, and is sure of no more" {
  var rng = random.new(each(0..200))
  country = each(Country.all)
  home = each_home(edit rng, country)
  number = draw_number(edit rng, country)

  // A label from before there was a home is written as its entry is.
  saved = pick(edit rng, number.prefixes_at(home))
  prefixes = mask_prefixes_at(home) + [copy saved]
  mask = draw_earlier_mask(edit rng, number, prefixes[each(0..prefixes.size)])

  spelling = values.parse(:phone, number.write(saved), home) else panic("a drawn number is valid")
  var history = History {}
  expect history.add_masks([mask.text], spelling.value, home).is_empty()
  expect history.seen.has_all(mask.shown) and mask.shown.has_all(history.surely_seen)
}

// A label used to have a mark for each digit of its entry's text, however odd that was.
test "an old label of any number that's still valid is accepted, and its last digits count" {
  var rng = random.new(each(0..2000))
  home = each_home(edit rng, pick(edit rng, Country.all))
  pieces: List<Text> = [
    "0", "00", "1", "011", "44", "8", "10", "6", "7", "(0)", "(0)", "(", ")", " ", "-",
  ]
  text = each("", "+") + pick_many(edit rng, pieces, 1 + rng.below(8)).join("")
  value = (values.parse(:phone, text, home) else return).value
  label =
    text.char_list().map(c => if c.is_digit() and rng.below(2) == 0 { "•" } else { "{c}" }).join("")

  counted = earlier.positions_shown(value, label, home) else panic("{label} is refused for {text}")
  tail = marks_of(label).last_items(value.part(:tail).size).map(mark => mark != '•')
  for at, is_shown in tail {
    expect counted.has(value.size() - tail.size + at) or not is_shown
  }
}
