// Holds `common_policies` to the table in README.md, by what it does to labels. Most callers use it
// as it is, and the proofs can't say whether it's the right policy.

import partialmask { Entry, Kind }
import ./helpers { labels_of, mask_common }

// Copies of a value that each differ from it in one character.
fn look_alikes(value: Str) -> List<Text> {
  var copies = List<Text>()
  for at, byte in value.bytes {
    if byte is '+' | '@' | ' ' { continue }
    copies.push("{value[..at]}{if byte == '9' { "8" } else { "9" }}{value[at + 1..]}")
  }

  copies
}

// Every character that some look-alike can draw out of a value with no history.
fn ever_shown(kind: Kind, value: Str) -> Text {
  var shown = List<Char>.filled(value.size, '•')
  for other in look_alikes(value) {
    for at, c in labels_of(kind, [value, other])[0].char_list() {
      if c != '•' { shown[at] = c }
    }
  }

  shown.map(c => "{c}").join("")
}

test ever_shown {
  :card, "4000 1234 5678 9010"     => "4000 12•• •••• 9010"
  :card, "4000 1234 5678 9010 123" => "4000 12•• •••• •••0 123"
  :phone, "+44 7700 900123"        => "+44 770• ••0123"
  :phone, "020 7946 0958"          => "020 •••• 0958"
  :email, "annemarie@example.org"  => "ann••••ie@example.org"
}

// The label of a value that's listed with all of its look-alikes at once.
fn bullets_left(kind: Kind, value: Str) -> Int {
  labels_of(kind, [copy value] + look_alikes(value))[0].count("•")
}

test bullets_left {
  :card, "400012345678"   => 6
  :card, "40001234567890" => 6
  :phone, "+1 4155550"    => 5
  :phone, "4155550134"    => 5
  :email, "anna@x.org"    => 2
  :email, "annie@x.org"   => 2
}

fn standard_label(kind: Kind, value: Str) -> Text { labels_of(kind, [value])[0] }

test standard_label {
  :card, "4000 1234 5678 9010"    => "•••• •••• •••• 9010"
  :card, "40001234"               => "••••••34"
  :phone, "+353 85 123 4567"      => "+353 •• ••• ••67"
  :phone, "+353 12345"            => "+353 •••••"
  :phone, "+353 1234"             => "+35• ••••"
  :email, "annemarie@example.org" => "a••••••••@example.org"
  :email, "ann@x"                 => "a••@x"
  :email, "a@x"                   => "•@x"
}

test "a hidden country code doesn't make up for a number that showed too much" {
  entry = Entry { kind: :phone, value: "+44 7700 900123", earlier: ["+•• 77•• ••0123"] }
  masked = mask_common([entry])
  expect masked.labels[0].is_overexposed and masked.labels[0].unreadable_masks.is_empty()
}
