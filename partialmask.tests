fn entries_of(kind: Kind, texts: [Str]) -> List<Entry> { texts.map(value => Entry { kind, value }) }

fn Masked.texts(self) -> List<Text> { @labels.map(label => label.text) }

fn labels_of(kind: Kind, texts: [Str]) -> List<Text> {
  mask(entries_of(kind, texts), common_policies).texts()
}

test "entries that don't collide get the standard mask" {
  expect labels_of(:card, ["4111 1111 1111 1111", "378282246310005"])
    == ["•••• •••• •••• 1111", "•••••••••••0005"]
  expect labels_of(:phone, ["+1 (415) 555-0134"]) == ["+1 (•••) •••-••34"]
  expect labels_of(:email, ["Maria@Example.com"]) == ["m••••@example.com"]
  expect labels_of(:email, []).is_empty()
}

test "the standard mask doesn't give away a short value" {
  expect labels_of(:email, ["j@x.org", "jo@y.org"]) == ["•@x.org", "••@y.org"]
  expect labels_of(:phone, ["123456"]) == ["•••••6"]
}

test "a bad value is named by its index" {
  expect labels_of(:email, ["ann@x.org", "ann"]) fails :invalid_value(1)
  expect "{Problem.invalid_value(1)}" == "entry 1 isn't a value of its kind"
}
