// What becomes of a phone number's brackets in its label.

import partialmask { Home, Label }
import random { Rng }
import ../drawing { pick_many }
import ../helpers { characters_of, labels_of, mask_common, phone }
import ./countries { Country }

fn label_of(value: Str) -> Text { labels_of(:phone, [value])[0] }

test label_of {
  "+38 (067) 123-45-67"    => "+380 (••) •••-••-67"
  "(+38) 044 123 45 67"    => "(+380) •• ••• •• 67"
  "+4 (0721) 234 567"      => "+40 (•••) ••• •67"
  "+2 (010) 1234 5678"     => "+20 (••) •••• ••78"
  "+38 (0) 67 123 45 67"   => "+380 •• ••• •• 67"
  "+38 (0)67 123 45 67"    => "+380 •• ••• •• 67"
  "+38 ( 0 ) 67 123 45 67" => "+380 •• ••• •• 67"
  "+3(8)0 67 123 45 67"    => "+380 •• ••• •• 67"
  "+38 (0-67) 123 45 67"   => "+380-(••) ••• •• 67"
  "+38 (0) (67) 123 45 67" => "+380 (••) ••• •• 67"
  "(+38)(067)1234567"      => "(+380) (••)•••••67"
  "(+38 (0)) 67 123 45 67" => "(+380) •• ••• •• 67"
  "(+380)67 123 45 67"     => "(+380)•• ••• •• 67"
  "+380(67) 123 45 67"     => "+380(••) ••• •• 67"
}

test "an earlier label that lacks a bracket is still read" {
  entry = phone("+38 (067) 123-45-67", earlier: ["+380 ••) •••-••-67"])
  expect mask_common([entry]).labels
    == [Label { text: "+380 (••) •••-••-67", is_overexposed: false }]
}

// Puts gaps and pairs of brackets anywhere in a number. Each pair has a digit in it.
fn punctuated(edit rng: Rng, number: Str) -> Text {
  var pieces = characters_of(number)
  for _ in 0..rng.below(5) {
    last = 1 + rng.below(pieces.size - 1)
    first = rng.below(last + 1)
    gaps = pick_many(edit rng, ["", "", "", " ", "-", "\u{a0}"], 4)
    pieces[first] = "{gaps[0]}({gaps[1]}{pieces[first]}"
    pieces[last] = "{pieces[last]}{gaps[2]}){gaps[3]}"
  }

  pieces.join("")
}

fn only(text: Str, is_wanted: fn(Char) -> Bool) -> Text {
  text.char_list().filter(c => is_wanted(c)).map(c => "{c}").join("")
}

fn brackets_pair_up(text: Str) -> Bool {
  var brackets = only(text, c => c is '(' | ')')
  while brackets.contains("()") { brackets = brackets.replace("()", "") }
  brackets.is_empty()
}

test "if a number's brackets pair up, so do its label's" {
  var rng = random.new(each(0..300))
  home = each(
    none,
    some(Home { country_code: "380", trunk_prefix: "0", exit_code: "00" }),
    some(Country.hungary.home()),
    some(Country.russia.home()),
  )
  prefix = each("+1", "+40", "+380", "+400", "", "0", "06", "8", "00380", "81040")
  value = punctuated(edit rng, "{prefix}721")

  masked = mask_common([phone(value)], home)
  label = masked.labels[0].text
  expect brackets_pair_up(label)
  if prefix.starts_with("+") {
    expect not only(label, c => not c.is_space() and c != '-').contains("()")
  }
}
