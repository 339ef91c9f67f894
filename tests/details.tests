// Examples of what details do to labels and ties, as a caller sees them.

import partialmask { Entry, Home, Kind, Label, Masked, Problem, common_policies }
import ./helpers {
  address, card, entry_of, mask_common, mastercard, phone, texts_of, ties_of, visa,
}
import ./phones/countries { Country }

// A label's text, the details that it shows, and the names of those that it withholds.
fn written(label: Label) -> Text {
  shown = label.details.map(detail => "{detail.name}={detail.text}")
  ([label.text] + shown + label.withheld.map(name => "{name} withheld")).join(", ")
}

fn Masked.lines(self) -> List<Text> { @labels.map(written) }

test "two details of one name are refused, by their indexes" {
  twice = card(visa, details: ["expiry=04/27", "nickname=Work", "expiry=09/30"])
  expect mask_common([card(visa, details: ["expiry=04/27"]), twice]) fails :repeated_detail(1, 2)
  expect "{Problem.repeated_detail(1, 2)}" == "detail 2 of entry 1 has the name of an earlier one"
}

test "a name can't be repeated even if it's not listed, or its text is empty" {
  expect mask_common([card(visa, details: ["bank=A", "bank=A", "bank=B"])]) fails :repeated_detail(
    0,
    1,
  )
  expect mask_common([card(visa, details: ["nickname=", "nickname=Work"])]) fails :repeated_detail(
    0,
    1,
  )
  expect mask_common([card(visa, details: ["bank=A", "Bank=B", "bank =C"])]).labels.size == 1
}

fn alone(kind: Kind, value: Str, nickname: Str) -> Text {
  mask_common([entry_of(kind, value, details: ["nickname={nickname}"])]).lines()[0]
}

test alone {
  :email, "john@example.com", "John's mail"            => "j•••@example.com, nickname withheld"
  :email, "john@example.com", "Example"                => "j•••@example.com, nickname=Example"
  :email, "ann@x.com", "Ann at work"                   => "a••@x.com, nickname withheld"
  :email, "ann@x.com", "Planning"                      => "a••@x.com, nickname=Planning"
  :email, "ann@x.com", "A\u{200b}nn"                   => "a••@x.com, nickname withheld"
  :email, "ann@x.com", "\u{feff} My\u{ad}  Mail\u{a0}" => "a••@x.com, nickname=My Mail"
  :email, "ann@x.com", " \u{200b} "                    => "a••@x.com"
  :card, visa, "Visa 1234"                             => "•••• •••• •••• 1234, nickname=Visa 1234"
  :card, visa, "Visa 41-11"                            => "•••• •••• •••• 1234, nickname withheld"
  :card, visa, "Call 555 0134"                         => "•••• •••• •••• 1234, nickname=Call 555 0134"
  :phone, "+1 415 555 0134", "Ends in 134"             => "+1 ••• ••• ••34, nickname=Ends in 134"
  :phone, "+1 415 555 0134", "+1 415"                  => "+1 ••• ••• ••34, nickname withheld"
}

test "a detail is withheld for any value in the call" {
  entries = [card(visa, details: ["nickname=Call 555 0134"]), phone("+1 415 555 0134")]
  masked = mask_common(entries)
  expect masked.lines() == ["•••• •••• •••• 1234, nickname withheld", "+1 ••• ••• ••34"]
  expect masked.ties.is_empty()
  expect mask_common(entries.reversed()).lines() == masked.lines().reversed()
}

test "a phone number's digits are those of its + form" {
  entries = [phone("07700 900123", details: ["nickname=+44 77"])]
  expect mask_common(entries, Country.britain.home()).labels[0].withheld == ["nickname"]
}

test "a detail is withheld when earlier masks leave no room for the standard digits that it has" {
  overexposed = card("4111222233331234", earlier: ["41112222*34"], details: ["nickname=Visa 1234"])
  expect mask_common([overexposed]).lines() == ["••••••••••••••34, nickname withheld"]
}

test "a detail is withheld even if an extra character shows what it has" {
  entries = [card("4000 0011 2345", details: ["nickname=1 1234"]), card("4000 0021 2345")]
  var policies = common_policies
  policies.card.account.extra = [:all]
  policies.card.account.standard = [:last(5)]
  expect partialmask.mask(entries, policies).lines()
    == ["•••• ••11 2345, nickname withheld", "•••• ••21 2345"]
}

test "details show in the policy's order, once each, and only by their exact names" {
  var policies = common_policies
  policies.card.standard_details = ["bank", "nickname", "bank"]
  entries = [card(visa, details: ["nickname=Work", "Bank=4111", "color=Red", "bank=Alpha"])]
  expect partialmask.mask(entries, policies).lines()
    == ["•••• •••• •••• 1234, bank=Alpha, nickname=Work"]
}

test "a policy lists no details unless it says so" {
  card_policy = partialmask.CardPolicy {
    issuer: common_policies.card.issuer,
    account: common_policies.card.account,
    min_hidden: 6,
  }

  policies = partialmask.Policies { ..common_policies, card: card_policy }
  expect partialmask.mask([card(visa, details: ["nickname=Work"])], policies).labels
    == [Label { text: "•••• •••• •••• 1234", is_overexposed: false }]
}

fn ann_and_amy(anns: Str, amys: Str) -> (List<Text>, Bool) {
  masked = mask_common([
    address("ann@x.com", details: ["nickname={anns}"]),
    address("amy@x.com", details: ["nickname={amys}"]),
  ])
  (masked.lines(), masked.is_tied(0))
}

test "nicknames tell entries apart if both show one, and they differ in more than case or form" {
  expect ann_and_amy("Work", "Home")
    == (["a••@x.com, nickname=Work", "a••@x.com, nickname=Home"], false)
  expect ann_and_amy("Work", " WORK ")
    == (["a••@x.com, nickname=Work", "a••@x.com, nickname=WORK"], true)
  expect ann_and_amy("Work", "") == (["a••@x.com, nickname=Work", "a••@x.com"], true)
  expect ann_and_amy("Work", "Ann")
    == (["a••@x.com, nickname=Work", "a••@x.com, nickname withheld"], true)
  expect ann_and_amy("Café", "CAFE\u{301}").1 and not ann_and_amy("Café", "Cafe").1
  expect ties_of(mask_common([
    address("ann@x.com", details: ["nickname=Work"]),
    address("amy@x.com"),
  ])) == [(0, 1)]
}

test "nicknames that differ save showing a character" {
  masked = mask_common([
    card(visa, details: ["nickname=Work"]),
    card("5500 0000 0000 1234", details: ["nickname=Home"]),
  ])
  expect masked.lines()
    == ["•••• •••• •••• 1234, nickname=Work", "•••• •••• •••• 1234, nickname=Home"]
  expect masked.ties.is_empty() and masked.is_optimal
}

test "entries with one value show the same characters, but needn't tie" {
  masked = mask_common([
    card(visa, details: ["nickname=Work"]),
    card(visa, details: ["nickname=Home"]),
    card("5500 0000 0000 1234", details: ["nickname=home"]),
    card(visa, details: ["nickname=WORK"]),
  ])
  expect masked.labels.map(label => label.text.first_bytes(1)) == ["4", "4", "5", "4"]
  expect ties_of(masked) == [(0, 3)]
}

// The first card has room for one more digit, which can tell it from either of the others.
fn ties_with_little_room(nicknames: [Str]) -> List<(Int, Int)> {
  var policies = common_policies
  policies.card.min_hidden = 11
  entries = [card("4100000000001234"), card("5100000000001234", details: ["nickname=Z"])]
    + nicknames.map(nickname => card("4200000000001234", details: ["nickname={nickname}"]))
  ties_of(partialmask.mask(entries, policies))
}

test "a value's ties count once for each different set of details that it's listed with" {
  expect ties_with_little_room(["A", "B"]) == [(0, 1)]
  expect ties_with_little_room(["A", "a"]) == [(0, 2), (0, 3), (2, 3)]
}

test "a reissued card is told from the old one by its expiry" {
  masked = mask_common([
    card(visa, details: ["expiry=04/27"]),
    card(visa, details: ["expiry=09/30"]),
    card("5500 0000 0000 0004", details: ["expiry=01/28"]),
  ])
  expect masked.lines() == [
    "•••• •••• •••• 1234, expiry=04/27",
    "•••• •••• •••• 1234, expiry=09/30",
    "•••• •••• •••• 0004",
  ]
  expect masked.ties.is_empty()
}

test "an expiry comes before an extra character, even for an overexposed card" {
  is_overexposed = each(false, true)
  var entries = [card(visa, details: ["expiry=04/27"]), card(mastercard, details: ["expiry=09/30"])]
  if is_overexposed { entries[0].earlier = ["41111111****1234"] }
  masked = mask_common(entries)
  expect masked.lines()
    == ["•••• •••• •••• 1234, expiry=04/27", "•••• •••• •••• 1234, expiry=09/30"]
  expect masked.labels.map(label => label.is_overexposed) == [is_overexposed, false]
  expect masked.ties.is_empty()
}

test "an expiry that tells nothing isn't shown" {
  second = if each(true, false) {
    card(mastercard, details: ["expiry=04/27"])
  } else {
    card(mastercard)
  }

  masked = mask_common([card(visa, details: ["expiry=04/27"]), second])
  expect masked.lines() == ["4••• •••• •••• 1234", "5••• •••• •••• 1234"] and masked.ties.is_empty()
}

fn three_cards(third_holder: Str) -> List<Entry> {
  [
    card(visa, details: ["expiry=04/27", "holder=Ann Lee"]),
    card("4111 1122 2222 1234", details: ["expiry=04/27", "holder=Bob Lee"]),
    card("4111 1133 3333 1234", details: ["expiry=09/30", "holder={third_holder}"]),
  ]
}

test "cards show as few extra details as they can, and the best of those" {
  masked = mask_common(three_cards("Ann Lee"))
  expect masked.ties.is_empty()
  expect masked.lines() == [
    "•••• •••• •••• 1234, expiry=04/27, holder=Ann Lee",
    "•••• •••• •••• 1234, expiry=04/27, holder=Bob Lee",
    "•••• •••• •••• 1234, expiry=09/30",
  ]

  by_holder = mask_common(three_cards("Cy Lee"))
  expect by_holder.ties.is_empty()
  expect by_holder.lines()
    == ["Ann", "Bob", "Cy"].map(name => "•••• •••• •••• 1234, holder={name} Lee")
}

test "a detail is ignored unless the policy lists it" {
  entries = [card(visa, details: ["bank=Alpha"]), card(visa, details: ["bank=Beta"])]
  expect mask_common(entries).lines() == ["•••• •••• •••• 1234", "•••• •••• •••• 1234"]
  expect ties_of(mask_common(entries)) == [(0, 1)]

  var policies = common_policies
  policies.card.extra_details.push("bank")
  masked = partialmask.mask(entries, policies)
  expect masked.lines() == ["•••• •••• •••• 1234, bank=Alpha", "•••• •••• •••• 1234, bank=Beta"]
  expect masked.ties.is_empty()
}

test "a withheld extra detail is named even if it isn't needed, and tells nothing" {
  first = card(visa, details: ["holder=Ann", "expiry=41/11", "nickname=1111"])
  expect mask_common([first]).lines() == ["•••• •••• •••• 1234, nickname withheld, expiry withheld"]
  expect ties_of(mask_common([first, card(visa, details: ["expiry=09/30"])])) == [(0, 1)]
}

test "in the common policies, only cards have extra details" {
  (kind, value) = each((Kind.phone, "+1 415 555 0134"), (Kind.email, "ann@x.com"))
  entries =
    ["A", "B"].map(text => entry_of(kind, value, details: ["expiry={text}", "holder={text}"]))
  expect ties_of(mask_common(entries)) == [(0, 1)]
}

test "the step limit and the report of optimal labels cover details" {
  hurried = partialmask.mask(three_cards("Cy Lee"), common_policies, 0)
  expect hurried.ties.is_empty() and not hurried.is_optimal
  expect mask_common(three_cards("Cy Lee")).is_optimal
}

// The card with no expiry has to be told from both others by a digit, and any of the first two
// would do. Only the second also tells those from each other.
test "of two choices of characters that are as good, the one that needs fewer details is made" {
  masked = mask_common([
    card("4100 0000 0000 1234"),
    card("5200 0000 0000 1234", details: ["expiry=04/27"]),
    card("5300 0000 0000 1234", details: ["expiry=09/30"]),
  ])
  expect masked.lines() == ["1", "2", "3"].map(digit => "•{digit}•• •••• •••• 1234")
  expect masked.ties.is_empty() and masked.is_optimal
}

test "the default number of steps is enough for six cards that all collide, some with details" {
  issuers = ["411111", "424242", "510510", "555555", "601111", "400005"]
  with_details = each(0..=6)
  cards = List.filled_by(6, at => {
    details = ["expiry=0{at % 4 + 1}/28", "holder={["Ann", "Bob", "Cy"][at % 3]}"]
    card("{issuers[at]}0000001234", details: if at < with_details { details } else { [] })
  })

  expect mask_common(cards).is_optimal
}

// The middle card needs both digits. One of the others needs both too, and either would do.
test "a value's characters count once for each different set of details that it's listed with" {
  (twice, expected) = each((0, ["5•", "41", "42"]), (2, ["51", "41", "•2"]))
  were_seen = each(false, true)
  var entries = ["51", "41", "42"].map(start => {
    card("{start}00000000001234", earlier: if were_seen { ["{start}**1234"] } else { [] })
  })

  entries.push(card(entries[twice].value, details: ["nickname=Work"]))
  expect mask_common(entries).lines()[..3] == expected.map(start => "{start}••••••••••1234")
}

test "a value has one amount of room, even if each of its entries collides with a different card" {
  var policies = common_policies
  policies.card.min_hidden = 11
  entries = [("41", "Work"), ("52", "Work"), ("41", "Home"), ("42", "Home")].map(
    ((start, nickname)) => card("{start}00000000001234", details: ["nickname={nickname}"])
  )
  masked = partialmask.mask(entries, policies)
  expect texts_of(masked) == ["1", "2", "1", "2"].map(digit => "•{digit}••••••••••1234")
  expect masked.ties.is_empty()
}

test "a nickname that has a card's hidden digits in another script is withheld" {
  nickname = each("４１１１ １１１１ １１１１ １２３４", "٤١١١", "4１١1")
  expect alone(:card, visa, nickname) == "•••• •••• •••• 1234, nickname withheld"
}

test "a nickname that shows keeps its own script" {
  expect alone(:card, visa, "Visa １２３４") == "•••• •••• •••• 1234, nickname=Visa １２３４"
}

test "a phone number or a name in full width is withheld" {
  masked = mask_common([
    phone("+81 90 1234 5678", details: ["nickname=０９０－１２３４－５６７８"]),
    address("ann@x.com", details: ["nickname=Ａｎｎ"]),
  ])
  expect masked.lines() == ["+81 •• •••• ••78, nickname withheld", "a••@x.com, nickname withheld"]
}

test "a short name is only withheld as a word of its own" {
  expect alone(:email, "王伟@example.com", "王伟的邮箱") == "••@example.com, nickname=王伟的邮箱"
  expect alone(:email, "王伟@example.com", "王伟 的邮箱") == "••@example.com, nickname withheld"
}

fn one_card_as(nicknames: [Str]) -> Masked {
  mask_common(nicknames.map(nickname => card(visa, details: ["nickname={nickname}"])))
}

test "nicknames that differ only in spaces and control characters show alike, and tie" {
  masked = one_card_as(["My card", "My  card", "My\u{a0}card", "My\ncard\u{0}\u{0}"])
  expect masked.lines() == List.filled(4, "•••• •••• •••• 1234, nickname=My card")
  expect masked.ties.size == 6
  expect ties_of(one_card_as(["Work", "Work\n\u{0}\u{0}"])) == [(0, 1)]
}

test "nicknames that differ only in the width of their digits show as given, and don't tie" {
  nicknames = ["Visa 1234", "Visa １２３４"]
  masked = one_card_as(nicknames)
  expect masked.lines() == nicknames.map(nickname => "•••• •••• •••• 1234, nickname={nickname}")
  expect masked.ties.is_empty()
}

test "of an escape code, only the control character becomes a space" {
  expect alone(:card, visa, "My\u{1b}[31mcard") == "•••• •••• •••• 1234, nickname=My [31mcard"
}

test "a nickname that's only a NUL is missing" {
  expect alone(:card, visa, "\u{0}") == "•••• •••• •••• 1234"
}

test "a nickname keeps the invisible characters that shape its emoji and letters" {
  nickname = each("\u{1f469}\u{200d}\u{1f4bb}", "\u{2764}\u{fe0f}", "می\u{200c}خواهم")
  expect alone(:card, visa, nickname) == "•••• •••• •••• 1234, nickname={nickname}"
}

test "a joiner doesn't hide a run, make a nickname or tell two apart" {
  expect alone(:card, visa, "41\u{200d}11") == "•••• •••• •••• 1234, nickname withheld"
  expect alone(:card, visa, "\u{200d}") == "•••• •••• •••• 1234"

  nicknames = ["Work", "Wo\u{200c}rk"]
  masked = one_card_as(nicknames)
  expect masked.lines() == nicknames.map(nickname => "•••• •••• •••• 1234, nickname={nickname}")
  expect ties_of(masked) == [(0, 1)]
}
