import ./tests/helpers { entries_of, labels_of, mask_common, texts_of }

test "entries that don't collide get the standard mask" {
  expect labels_of(:card, ["4111 1111 1111 1111", "378282246310005"])
    == ["•••• •••• •••• 1111", "•••••••••••0005"]
  expect labels_of(:phone, ["+1 (415) 555-0134"]) == ["+1 (•••) •••-••34"]
  expect labels_of(:email, ["Maria@Example.com"]) == ["m••••@example.com"]
  expect labels_of(:email, []).is_empty()
}

test "the standard mask doesn't give away a short value" {
  expect labels_of(:email, ["j@x.org", "jo@y.org"]) == ["•@x.org", "••@y.org"]
  expect labels_of(:phone, ["123456"]) == ["•••••6"]
}

test "all that follows an address's last @ is its domain" {
  expect labels_of(:email, ["mailto:john@x.com?cc=john"]) == ["m••••••••••@x.com?cc=john"]
}

test "a bad value is named by its index" {
  expect labels_of(:email, ["ann@x.org", "ann"]) fails :invalid_value(1)
  expect "{Problem.invalid_value(1)}" == "entry 1 isn't a value of its kind"
}

test "a number can't have full-width signs or digits, or a minus sign" {
  number = each("＋81 90 1234 5678", "090－1234－5678", "０90 1234 5678", "415\u{2212}555 0134")
  expect labels_of(each(Kind.card, Kind.phone), [number]) fails :invalid_value(0)
}

test "earlier masks add up, and the standard mask gives way to them" {
  entry = Entry { kind: :email, value: "anna@x.org", earlier: ["•n••@x.org", "***a@x.org"] }
  expect mask_common([entry]).labels == [Label { text: "••••@x.org", is_overexposed: false }]
}

test "a value that's listed twice has one history" {
  entries = [
    Entry { kind: :email, value: "anna@x.org", earlier: ["•n••@x.org"] },
    Entry { kind: :email, value: "ANNA@X.org", earlier: ["•••a@x.org"] },
  ]

  expect texts_of(mask_common(entries)) == ["••••@x.org", "••••@x.org"]
}

test "an overexposed value is reported, and shows nothing new" {
  entry = Entry { kind: :card, value: "4111222233331234", earlier: ["41112222*34"] }
  expect mask_common([entry]).labels == [Label { text: "••••••••••••••34", is_overexposed: true }]
}

test "a value that was once shown whole is still masked" {
  entry = Entry { kind: :email, value: "jo@x.org", earlier: ["jo@x.org"] }
  expect texts_of(mask_common([entry])) == ["••@x.org"]
}

test "a receipt's usual mask overexposes a card of 15 digits" {
  cards = [
    Entry { kind: :card, value: "3782 822463 10005", earlier: ["378282*****0005"] },
    Entry { kind: :card, value: "4111 1111 1111 0005" },
  ]

  masked = mask_common(cards)
  expect masked.labels == [
    Label { text: "•••• •••••• •0005", is_overexposed: true },
    Label { text: "•••• •••• •••• 0005", is_overexposed: false },
  ]
  expect masked.ties == [Tie { first: 0, second: 1 }]
}

test "an earlier mask of another value can't be read" {
  entry = Entry { kind: :card, value: "4111222233331234", earlier: ["*1234", "*9999"] }
  expect mask_common([entry]).labels
    == [Label { text: "••••••••••••1234", is_overexposed: true, unreadable_masks: [1] }]
}

test "cards that differ only in forbidden digits stay masked, and tie" {
  cards = entries_of(:card, ["4111112222221234", "5500000000000004", "4111113333331234"])
  masked = mask_common(cards)
  expect texts_of(masked) == ["••••••••••••1234", "••••••••••••0004", "••••••••••••1234"]
  expect masked.ties == [Tie { first: 0, second: 2 }]
  expect masked.is_tied(0) and not masked.is_tied(1) and masked.is_tied(2)
}

test "entries of different kinds never tie" {
  entries = entries_of(:card, ["411122221234"]) + entries_of(:phone, ["411122221234"])
  expect mask_common(entries).ties.is_empty()
}

test "cards with the same last four show one digit that differs" {
  expect labels_of(:card, ["4111 1100 0000 1234", "4111 2200 0000 1234", "5500 0000 0000 0004"])
    == ["•••• 1••• •••• 1234", "•••• 2••• •••• 1234", "•••• •••• •••• 0004"]
  expect labels_of(:card, ["4111 1100 0000 1234", "3782 822463 11234"])
    == ["4••• •••• •••• 1234", "3••• •••••• •1234"]
}

test "phones and addresses are told apart too" {
  expect labels_of(:phone, ["+1 415 555 0134", "+1 212 555 0734", "+44 7700 900134"])
    == ["+1 ••• ••• •134", "+1 ••• ••• •734", "+44 •••• ••••34"]
  expect labels_of(:email, ["john@x.org", "joanna@x.org", "john@y.org"])
    == ["j••n@x.org", "j••••a@x.org", "j•••@y.org"]
}

test "a character that was seen is shown again before a new one is" {
  cards = [
    Entry { kind: :card, value: "4111110000001234", earlier: ["•••••1••••••1234"] },
    Entry { kind: :card, value: "5222220000001234" },
  ]

  expect texts_of(mask_common(cards)) == ["•••••1••••••1234", "•••••2••••••1234"]
}

// Their first digits would do as well.
test "of two characters that were seen and would each do, the later is shown again" {
  cards = [
    Entry { kind: :card, value: "4100 0000 0000 1234", earlier: ["41** 1234"] },
    Entry { kind: :card, value: "5200 0000 0000 1234", earlier: ["52** 1234"] },
  ]

  masked = mask_common(cards)
  expect texts_of(masked) == ["•1•• •••• •••• 1234", "•2•• •••• •••• 1234"]
  expect masked.ties.is_empty() and masked.is_optimal
}

test "when earlier masks have used up one entry's room, neither entry shows more" {
  entries = [
    Entry { kind: :email, value: "john@x.org", earlier: ["j••n@x.org"] },
    Entry { kind: :email, value: "joan@x.org" },
  ]

  masked = mask_common(entries)
  expect texts_of(masked) == ["j•••@x.org", "j•••@x.org"]
  expect masked.ties == [Tie { first: 0, second: 1 }]
  expect labels_of(:email, ["john@x.org", "joan@x.org"]) == ["j•h•@x.org", "j•a•@x.org"]
}

test "two tied entries are still told from a third" {
  cards = entries_of(:card, ["4111112222221234", "4111113333331234", "5111113333331234"])
  masked = mask_common(cards)
  expect texts_of(masked) == ["4•••••••••••1234", "4•••••••••••1234", "5•••••••••••1234"]
  expect masked.ties == [Tie { first: 0, second: 1 }]
}

// Each card has room for one more digit. The first splits them two ways, and the second three ways.
fn three_cards_with_little_room(max_steps: Size) -> Masked {
  card = CardPolicy { ..common_policies.card, min_hidden: 11 }
  cards = entries_of(:card, ["4100000000001234", "5200000000001234", "5300000000001234"])
  mask(cards, Policies { ..common_policies, card }, max_steps)
}

test "room isn't wasted on the first difference that's found" {
  masked = three_cards_with_little_room(default_max_steps)
  expect texts_of(masked) == ["•1••••••••••1234", "•2••••••••••1234", "•3••••••••••1234"]
  expect masked.ties.is_empty() and masked.is_optimal
}

test "a search that runs out of steps says so" {
  masked = three_cards_with_little_room(0)
  expect masked.ties == [Tie { first: 1, second: 2 }] and not masked.is_optimal
}

test "one group that runs out of steps is enough to say so" {
  hard = entries_of(:card, ["4100000000001234", "5200000000001234", "5300000000001234"])
  easy = entries_of(:card, ["4100001111115678", "4100002222225678"])
  expect mask(easy, common_policies, 0).is_optimal
  expect not mask(
    if each(true, false) { hard + easy } else { easy + hard },
    common_policies,
    0,
  ).is_optimal
}

test "the default number of steps is enough for six cards that all collide" {
  issuers = ["411111", "424242", "510510", "555555", "601111", "400005"]
  cards = issuers.map(issuer => Entry { kind: :card, value: "{issuer}0000001234" })
  expect mask_common(cards).is_optimal
}

test "an address that ends in a sigma is one value in either case" {
  masked = mask_common(entries_of(:email, ["νικος@x.gr", "ΝΙΚΟΣ@x.gr"]))
  expect texts_of(masked) == ["ν••••@x.gr", "ν••••@x.gr"]
  expect masked.ties == [Tie { first: 0, second: 1 }]
}

test "long addresses don't hold up a policy that lets any letter show" {
  name = Rule { extra: [:all], min_hidden: 2 }
  policies = Policies { ..common_policies, email: EmailPolicy { ..common_policies.email, name } }
  entries = ["a", "b"].map(letter => Entry { kind: :email, value: "{letter.repeat(50_000)}@x" })
  expect mask(entries, policies).labels[1].text == "b{"•".repeat(49_999)}@x"
}
