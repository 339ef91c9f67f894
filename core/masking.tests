// The standard mask is the last four of ten digits, and two of the first three may show as well.
fn standard_mask(seen: [Int]) -> Mask {
  spelling = values.parse(:phone, "0123456789") else panic("it's a number")
  rule = policies.Rule { standard: [:last(4)], extra: [:first(3)], min_hidden: 4 }
  policy = Policy { head: policies.Rule {}, tail: rule, min_hidden: 0 }
  history = History { seen: Set.of(seen), surely_seen: Set.of(seen) }
  Mask.standard(Subject { value: spelling.value, policy, history })
}

fn Mask.joined(self) -> Text { @characters().join("") }

test "a mask grows only within the policy" {
  var mask = standard_mask([])
  expect not mask.show([0, 3]) and not mask.show([0, 1, 2])
  expect mask.joined() == "••••••6789"
  expect mask.show([0, 2]) and mask.joined() == "0•2•••6789"
}

test "what was seen before uses up room, but is free to show again" {
  var mask = standard_mask([0, 1])
  expect not mask.show([2])
  expect mask.show([1]) and mask.joined() == "•1••••6789"
}

test "the standard mask shrinks to the room that's left" {
  expect standard_mask([0, 1, 2]).joined() == "•••••••789"
  expect standard_mask([0, 1, 2, 6]).joined() == "••••••6•89"
}

test "an overexposed value shows nothing new" {
  mask = standard_mask([4, 8, 9])
  expect mask.subject.is_overexposed() and mask.joined() == "••••••••89"
}
