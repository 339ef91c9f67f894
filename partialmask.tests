import ./tests/helpers { entries_of, labels_of, mask_common, texts_of, ties_of }

test "entries that don't collide get the standard mask" {
  expect labels_of(:card, ["4111 1111 1111 1111", "378282246310005"])
    == ["•••• •••• •••• 1111", "•••••••••••0005"]
  expect labels_of(:phone, ["+1 (415) 555-0134"]) == ["+1 (•••) •••-••34"]
  expect labels_of(:email, ["Maria@Example.com"]) == ["m••••@example.com"]
  expect labels_of(:email, []).is_empty()
}

test "the standard mask doesn't give away a short value" {
  expect labels_of(:email, ["j@x.org", "jo@y.org"]) == ["•@x.org", "••@y.org"]
  expect labels_of(:phone, ["123456"]) == ["•••••6"]
}

test "all that follows an address's last @ is its domain" {
  expect labels_of(:email, ["mailto:john@x.com?cc=john"]) == ["m••••••••••@x.com?cc=john"]
}

test "a bad value is named by its index" {
  expect labels_of(:email, ["ann@x.org", "ann"]) fails :invalid_value(1)
  expect "{Problem.invalid_value(1)}" == "entry 1 isn't a value of its kind"
}

test "a number can't have full-width signs or digits, or a minus sign" {
  number = each("＋81 90 1234 5678", "090－1234－5678", "０90 1234 5678", "415\u{2212}555 0134")
  expect labels_of(each(Kind.card, Kind.phone), [number]) fails :invalid_value(0)
}

test "earlier masks add up, and the standard mask gives way to them" {
  entry = Entry { kind: :email, value: "anna@x.org", earlier: ["•n••@x.org", "***a@x.org"] }
  expect mask_common([entry]).labels == [Label { text: "••••@x.org", is_overexposed: false }]
}

test "a value that's listed twice has one history" {
  entries = [
    Entry { kind: :email, value: "anna@x.org", earlier: ["•n••@x.org"] },
    Entry { kind: :email, value: "ANNA@X.org", earlier: ["•••a@x.org"] },
  ]

  expect texts_of(mask_common(entries)) == ["••••@x.org", "••••@x.org"]
}

test "an overexposed value is reported, and shows nothing new" {
  entry = Entry { kind: :card, value: "4111222233331234", earlier: ["41112222*34"] }
  expect mask_common([entry]).labels == [Label { text: "••••••••••••••34", is_overexposed: true }]
}

test "a value that was once shown whole is still masked" {
  entry = Entry { kind: :email, value: "jo@x.org", earlier: ["jo@x.org"] }
  expect texts_of(mask_common([entry])) == ["••@x.org"]
}

test "a receipt's usual mask overexposes a card of 15 digits" {
  cards = [
    Entry { kind: :card, value: "3782 822463 10005", earlier: ["378282*****0005"] },
    Entry { kind: :card, value: "4111 1111 1111 0005" },
  ]

  masked = mask_common(cards)
  expect masked.labels == [
    Label { text: "•••• •••••• •0005", is_overexposed: true },
    Label { text: "•••• •••• •••• 0005", is_overexposed: false },
  ]
  expect masked.ties == [Tie { first: 0, second: 1 }]
}

test "an earlier mask of another value can't be read" {
  entry = Entry { kind: :card, value: "4111222233331234", earlier: ["*1234", "*9999"] }
  expect mask_common([entry]).labels
    == [Label { text: "••••••••••••1234", is_overexposed: true, unreadable_masks: [1] }]
}

test "cards that differ only in forbidden digits stay masked, and tie" {
  cards = entries_of(:card, ["4111112222221234", "5500000000000004", "4111113333331234"])
  masked = mask_common(cards)
  expect texts_of(masked) == ["••••••••••••1234", "••••••••••••0004", "••••••••••••1234"]
  expect masked.ties == [Tie { first: 0, second: 2 }]
  expect masked.is_tied(0) and not masked.is_tied(1) and masked.is_tied(2)
}

test "two spellings of one value tie" {
  masked = mask_common(entries_of(:phone, ["(415) 555-0134", "415.555.0134"]))
  expect texts_of(masked) == ["(•••) •••-••34", "•••.•••.••34"]
  expect masked.ties == [Tie { first: 0, second: 1 }]
}

test "entries of different kinds never tie" {
  entries = entries_of(:card, ["411122221234"]) + entries_of(:phone, ["411122221234"])
  expect mask_common(entries).ties.is_empty()
}

test "cards with the same last four show one digit that differs" {
  expect labels_of(:card, ["4111 1100 0000 1234", "4111 2200 0000 1234", "5500 0000 0000 0004"])
    == ["•••• 1••• •••• 1234", "•••• 2••• •••• 1234", "•••• •••• •••• 0004"]
  expect labels_of(:card, ["4111 1100 0000 1234", "3782 822463 11234"])
    == ["4••• •••• •••• 1234", "3••• •••••• •1234"]
}

test "phones and addresses are told apart too" {
  expect labels_of(:phone, ["+1 415 555 0134", "+1 212 555 0734", "+44 7700 900134"])
    == ["+1 ••• ••• •134", "+1 ••• ••• •734", "+44 •••• ••••34"]
  expect labels_of(:email, ["john@x.org", "joanna@x.org", "john@y.org"])
    == ["j••n@x.org", "j••••a@x.org", "j•••@y.org"]
}

test "a missing country code tells nothing" {
  masked = mask_common(entries_of(:phone, ["+1 415 555 0134", "415 555 0134"]))
  expect texts_of(masked) == ["+1 ••• ••• ••34", "••• ••• ••34"]
  expect masked.ties == [Tie { first: 0, second: 1 }]
  expect labels_of(:phone, ["+1 415 555 0134", "415 555 0734"])
    == ["+1 ••• ••• •134", "••• ••• •734"]
}

test "a character that was seen is shown again before a new one is" {
  cards = [
    Entry { kind: :card, value: "4111110000001234", earlier: ["•••••1••••••1234"] },
    Entry { kind: :card, value: "5222220000001234" },
  ]

  expect texts_of(mask_common(cards)) == ["•••••1••••••1234", "•••••2••••••1234"]
}

// Their first digits would do as well.
test "of two characters that were seen and would each do, the later is shown again" {
  cards = [
    Entry { kind: :card, value: "4100 0000 0000 1234", earlier: ["41** 1234"] },
    Entry { kind: :card, value: "5200 0000 0000 1234", earlier: ["52** 1234"] },
  ]

  masked = mask_common(cards)
  expect texts_of(masked) == ["•1•• •••• •••• 1234", "•2•• •••• •••• 1234"]
  expect masked.ties.is_empty() and masked.is_optimal
}

test "when earlier masks have used up one entry's room, neither entry shows more" {
  entries = [
    Entry { kind: :email, value: "john@x.org", earlier: ["j••n@x.org"] },
    Entry { kind: :email, value: "joan@x.org" },
  ]

  masked = mask_common(entries)
  expect texts_of(masked) == ["j•••@x.org", "j•••@x.org"]
  expect masked.ties == [Tie { first: 0, second: 1 }]
  expect labels_of(:email, ["john@x.org", "joan@x.org"]) == ["j•h•@x.org", "j•a•@x.org"]
}

test "two tied entries are still told from a third" {
  cards = entries_of(:card, ["4111112222221234", "4111113333331234", "5111113333331234"])
  masked = mask_common(cards)
  expect texts_of(masked) == ["4•••••••••••1234", "4•••••••••••1234", "5•••••••••••1234"]
  expect masked.ties == [Tie { first: 0, second: 1 }]
}

// Each card has room for one more digit. The first splits them two ways, and the second three ways.
fn three_cards_with_little_room(max_steps: Size) -> Masked {
  card = CardPolicy { ..common_policies.card, min_hidden: 11 }
  cards = entries_of(:card, ["4100000000001234", "5200000000001234", "5300000000001234"])
  mask(cards, Policies { ..common_policies, card }, max_steps)
}

test "room isn't wasted on the first difference that's found" {
  masked = three_cards_with_little_room(default_max_steps)
  expect texts_of(masked) == ["•1••••••••••1234", "•2••••••••••1234", "•3••••••••••1234"]
  expect masked.ties.is_empty() and masked.is_optimal
}

test "a search that runs out of steps says so" {
  masked = three_cards_with_little_room(0)
  expect masked.ties == [Tie { first: 1, second: 2 }] and not masked.is_optimal
}

test "one group that runs out of steps is enough to say so" {
  hard = entries_of(:card, ["4100000000001234", "5200000000001234", "5300000000001234"])
  easy = entries_of(:card, ["4100001111115678", "4100002222225678"])
  expect mask(easy, common_policies, 0).is_optimal
  expect not mask(
    if each(true, false) { hard + easy } else { easy + hard },
    common_policies,
    0,
  ).is_optimal
}

test "the default number of steps is enough for six cards that all collide" {
  issuers = ["411111", "424242", "510510", "555555", "601111", "400005"]
  cards = issuers.map(issuer => Entry { kind: :card, value: "{issuer}0000001234" })
  expect mask_common(cards).is_optimal
}

test "a number's label reads back as the positions that it shows" (
  digits: [u8; 9],
  shown: List<u8>,
) {
  (kind, prefix) = each((Kind.card, ""), (Kind.phone, ""), (Kind.phone, "+"))
  value = prefix + digits.map(digit => "{digit % 10}").join(each("", "-"))
  expect_reads_back(kind, value, shown)
}

test "an address's label reads back as the positions that it shows" (name: Text, shown: List<u8>) {
  odd = each("", "*", "@", "\u{301}", "🇳🇴🇸🇪", "İ", "क्षि", "한")
  expect_reads_back(:email, "{odd}{name}{odd}@x.org", shown)
}

fn expect_reads_back(kind: Kind, text: Str, picks: [u8]) {
  spelling = values.parse(kind, text) else return
  value = spelling.value
  shown = Set.of(picks.map(pick => Int(pick) % value.size()))
  characters = List<Text>.filled_by(value.size(), at => {
    if shown.has(at) { value.characters[at] } else { values.bullet }
  })

  expect earlier.positions_shown(value, spelling.layout.fill(characters)) is some(found)
    and Set.of(found) == shown
}

test "a mask with no country code uses up room, even if the number is saved with no plus" {
  number = Rule { standard: [:first(2), :last(2)], extra: [:all], min_hidden: 8 }
  policies = Policies { ..common_policies, phone: PhonePolicy { ..common_policies.phone, number } }
  entry = Entry { kind: :phone, value: "919876543210", earlier: ["9XXXXXXX10"] }
  expect texts_of(mask([entry], policies)) == ["9•••••••••10"]
}

// The mask showed the number's own first digit, but it also fits the country code's.
test "an overexposed label doesn't show a digit that was only perhaps seen" {
  rule = Rule { standard: [:all] }
  phone = PhonePolicy { country_code: rule, number: rule, min_hidden: 9 }
  entry = Entry { kind: :phone, value: "+91 98765 43210", earlier: ["9XXXXXXX10"] }
  expect texts_of(mask([entry], Policies { ..common_policies, phone })) == ["+•• ••••• •••10"]
  expect texts_of(mask_common([Entry { ..entry, earlier: ["9XXX543210"] }])) == ["+•• ••••• •••10"]
}

// Each mask left out the number's prefix, and showed a digit that happens to match the first.
test "a mask that leaves out any prefix of a number with no plus uses up room" {
  (value, shown_before, min_hidden, expected) = each(
    ("8 812 555 0134", "8** ***-**-34", 8, "• ••• ••• ••34"),
    ("0039 06 1234 5678", "0* **** **78", 11, "•••• •• •••• ••78"),
    ("919876543210", "9*********10", 9, "••••••••••10"),
  )
  number = Rule { standard: [:first(1), :last(2)] }
  phone = PhonePolicy { country_code: Rule {}, number, min_hidden }
  entry = Entry { kind: :phone, value, earlier: [shown_before] }
  expect texts_of(mask([entry], Policies { ..common_policies, phone })) == [expected]
}

// Both numbers are 415 numbers, so the 4 of one and the 1 of the other are no way to choose.
test "one number's prefix doesn't tell it from another's first digit" {
  expect labels_of(:phone, ["+1 415 555 0134", "1 415 777 0734"])
    == ["+1 ••• ••• •134", "• ••• ••• •734"]

  masked = mask_common(entries_of(:phone, ["+44 7700 900123", "07700 900123"]))
  expect texts_of(masked) == ["+44 •••• ••••23", "••••• ••••23"]
  expect masked.ties == [Tie { first: 0, second: 1 }]
}

test "numbers of different lengths are told apart after their prefixes" {
  expect labels_of(:phone, ["+1 415 555 0134", "1 212 555 0134"])
    == ["+1 4•• ••• ••34", "1 2•• ••• ••34"]
  expect labels_of(:phone, ["+44 7700 900123", "020 7946 0123"])
    == ["+44 7••• ••••23", "02• •••• ••23"]
  expect labels_of(:phone, ["030 1234567", "0171 1234567"]) == ["03• •••••67", "01•• •••••67"]
}

test "an address that ends in a sigma is one value in either case" {
  masked = mask_common(entries_of(:email, ["νικος@x.gr", "ΝΙΚΟΣ@x.gr"]))
  expect texts_of(masked) == ["ν••••@x.gr", "ν••••@x.gr"]
  expect masked.ties == [Tie { first: 0, second: 1 }]
}

test "long addresses don't hold up a policy that lets any letter show" {
  name = Rule { extra: [:all], min_hidden: 2 }
  policies = Policies { ..common_policies, email: EmailPolicy { ..common_policies.email, name } }
  entries = ["a", "b"].map(letter => Entry { kind: :email, value: "{letter.repeat(50_000)}@x" })
  expect mask(entries, policies).labels[1].text == "b{"•".repeat(49_999)}@x"
}

test "a national mask is read as showing what follows its trunk prefix" {
  (shown_before, first, second, tie_count) = each(
    ("07*** ***123", "+44 •••• ••0•23", "+44 •••• ••1•23", 0),
    ("077** ***123", "+44 •••• ••••23", "+44 •••• ••••23", 1),
  )
  var entries = entries_of(:phone, ["+44 7700 900123", "+44 7700 901123"])
  entries[0].earlier = [shown_before]
  masked = mask_common(entries)
  expect texts_of(masked) == [first, second] and masked.ties.size == tie_count
  expect not masked.labels.any(label => label.is_overexposed)
}

test "a number isn't told from itself by a (0) after its country code" {
  var entries = entries_of(:phone, ["+44 (0)7700 900123", "+44 7700 900123"])
  if each(false, true) { entries[0].earlier = ["+44 (0)•••• ••••23"] }
  masked = mask_common(entries)
  expect texts_of(masked) == ["+44 •••• ••••23", "+44 •••• ••••23"]
  expect masked.ties == [Tie { first: 0, second: 1 }]
  expect not masked.labels.any(label => label.is_overexposed)
}

const britain = Home { country_code: "44", trunk_prefix: "0", exit_code: "00" }
const america = Home { country_code: "1", trunk_prefix: "1", exit_code: "011" }

test "a home needs one whole country code, an exit code, and nothing but digits" {
  home = each(
    Home { ..britain, country_code: each("4", "447", "+44", "", "35", "12", "044", "4 ", "٤٤") },
    Home { ..britain, trunk_prefix: "(0)" },
    Home { ..britain, exit_code: each("", "+") },
  )
  expect mask_common([], home: home) fails :invalid_home
  expect "{Problem.invalid_home}"
    == "a home needs one whole country code and an exit code, and only digits"

  country_code = each("1", "7", "39", "353")
  expect mask_common([], home: Home { ..britain, country_code, trunk_prefix: "" }).is_optimal
}

test "a mask may have the home's own prefixes, if there is one" {
  shown_before = each("011 44 77** ***123", "1 77** ***123")
  var entries = entries_of(:phone, ["+44 7700 900123", "+44 7700 901123"])
  entries[0].earlier = [shown_before]
  at_home = mask_common(entries, home: america)
  expect at_home.is_tied(0) and at_home.labels[0].unreadable_masks.is_empty()

  elsewhere = mask_common(entries, home: each(none, some(britain)))
  expect elsewhere.labels[0].unreadable_masks == [0]
}

test "a trunk prefix that's also the country code surely shows that code" {
  entry = Entry { kind: :phone, value: "+1 415 555 0134", earlier: ["1 415 555 0134"] }
  expect mask_common([entry], home: america).labels
    == [Label { text: "+1 ••• ••• ••34", is_overexposed: true }]
}

// No label here is overexposed.
fn mask_at(home: Home, entries: [Entry]) -> Masked {
  masked = mask_common(entries, home: home)
  expect not masked.labels.any(label => label.is_overexposed)
  masked
}

test "with a home, a number that's listed with and without its code has one history" {
  var entries = entries_of(:phone, ["+1 415 555 0134", "(415) 555-0134", "(415) 555-0234"])
  entries[0].earlier = ["+1 415 ••• ••34"]
  masked = mask_at(america, entries)
  expect texts_of(masked) == ["+1 ••• ••• ••34", "+1 (•••) •••-••34", "+1 (•••) •••-••34"]
  expect ties_of(masked) == [(0, 1), (0, 2), (1, 2)]
}

test "with a home, a trunk prefix and an exit code give the + form" {
  numbers: List<Text> = ["+44 7700 900123", "07700 900123", "0044 7700 900123", "07700 900223"]
  masked = mask_at(britain, entries_of(:phone, numbers))
  expect texts_of(masked)
    == ["+44 •••• •••123", "+44 •••• •••123", "+44 •••• •••123", "+44 •••• •••223"]
  expect ties_of(masked) == [(0, 1), (0, 2), (1, 2)]
  expect texts_of(mask_at(america, entries_of(:phone, ["011 44 7700 900123"])))
    == ["+44 •••• ••••23"]
}

test "labels from before a home was given still count" {
  var entries = entries_of(:phone, ["07700 900123", "07700 901123"])
  entries[0].earlier = ["•77•• ••••23", "••••• •••123"]
  masked = mask_at(britain, entries)
  expect texts_of(masked) == ["+44 •••• ••••23", "+44 •••• ••••23"] and ties_of(masked) == [(0, 1)]

  entry = Entry { kind: :phone, value: "0044 7700 900123", earlier: ["••4• •••• ••••23"] }
  expect texts_of(mask_at(britain, [entry])) == ["+44 •••• ••••23"]
}

test "a home with no trunk prefix keeps a number's first 0" {
  italy = Home { country_code: "39", trunk_prefix: "", exit_code: "00" }
  masked = mask_at(italy, entries_of(:phone, ["06 1234 5678", "+39 06 1234 5678"]))
  expect texts_of(masked) == ["+39 •• •••• ••78", "+39 •• •••• ••78"]
    and ties_of(masked) == [(0, 1)]
}

test "a number that begins with the home's country code is read as with no home" {
  expect texts_of(mask_at(britain, entries_of(:phone, ["447700900123"]))) == ["••••••••••23"]
}

test "an area code that begins with the trunk prefix is misread if it's saved without one" {
  russia = Home { country_code: "7", trunk_prefix: "8", exit_code: "810" }
  expect texts_of(mask_at(russia, entries_of(:phone, ["8 812 555-01-34"]))) == ["+7 ••• •••-••-34"]
  expect texts_of(mask_at(russia, entries_of(:phone, ["812 555-01-34"]))) == ["+7 •• •••-••-34"]
}

test "with a home, a number needs a digit after its country code" {
  entries = entries_of(:phone, [each("0", "00", "0044", "0044 (0)", "", "()")])
  expect mask_common(entries, home: britain) fails :invalid_value(0)
}
