// What becomes of a phone number's brackets in its label.

import partialmask { Entry, Label, common_policies }

fn label_of(value: Str) -> Text {
  partialmask.mask([Entry { kind: :phone, value }], common_policies).labels[0].text
}

test label_of {
  "+38 (067) 123-45-67"    => "+380 (••) •••-••-67"
  "(+38) 044 123 45 67"    => "(+380) •• ••• •• 67"
  "+4 (0721) 234 567"      => "+40 (•••) ••• •67"
  "+2 (010) 1234 5678"     => "+20 (••) •••• ••78"
  "+38 (0) 67 123 45 67"   => "+380 •• ••• •• 67"
  "+38 (0)67 123 45 67"    => "+380 •• ••• •• 67"
  "+38 ( 0 ) 67 123 45 67" => "+380 •• ••• •• 67"
  "+3(8)0 67 123 45 67"    => "+380 •• ••• •• 67"
  "+38 (0-67) 123 45 67"   => "+380-(••) ••• •• 67"
  "+38 (0) (67) 123 45 67" => "+380 (••) ••• •• 67"
  "(+38)(067)1234567"      => "(+380) (••)•••••67"
  "(+38 (0)) 67 123 45 67" => "(+380) •• ••• •• 67"
  "(+380)67 123 45 67"     => "(+380)•• ••• •• 67"
  "+380(67) 123 45 67"     => "+380(••) ••• •• 67"
}

test "an earlier label that lacks a bracket is still read" {
  entry = Entry { kind: :phone, value: "+38 (067) 123-45-67", earlier: ["+380 ••) •••-••-67"] }
  expect partialmask.mask([entry], common_policies).labels
    == [Label { text: "+380 (••) •••-••-67", is_overexposed: false }]
}
