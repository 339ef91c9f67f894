// The name is at positions 0 to 3, and the domain at 4 to 8.
fn anna() -> Value {
  (values.parse(:email, "anna@x.org") else panic("it's an address")).value
}

test "spans give their positions in order, once each" {
  expect positions([:last(2), :first(1), :all], anna(), :tail) == [8, 7, 4, 5, 6]
  expect positions([:from_end(1), :from_start(1)], anna(), :head) == [2, 1]
}

test "a span stops at the end of its part" {
  expect positions([:first(9)], anna(), :head) == [0, 1, 2, 3]
  expect positions([:last(9)], anna(), :tail) == [8, 7, 6, 5, 4]
  expect positions([:from_start(4), :from_end(4)], anna(), :head).is_empty()
}

test "a policy limits the positions, each part and the whole" {
  policy = Policy {
    head: Rule { standard: [:first(1)], extra: [:last(2)], min_hidden: 2 },
    tail: Rule { standard: [:all] },
    min_hidden: 4,
  }

  expect policy.allows(anna(), Set.of([0, 3, 4, 5, 6]))
  expect not policy.allows(anna(), Set.of([each(-1, 1, 9)]))
  expect not policy.allows(anna(), Set.of([0, 2, 3]))
  expect not policy.allows(anna(), Set.of([0, 3, 4, 5, 6, 7]))
}

test "a part that's too short stays hidden, and the other can still show" {
  policy = Policy {
    head: Rule { standard: [:all], min_hidden: 9 },
    tail: Rule { standard: [:all] },
    min_hidden: 0,
  }

  expect policy.allows(anna(), Set.of([4, 5, 6, 7, 8]))
  expect not policy.allows(anna(), Set.of([0]))
}
