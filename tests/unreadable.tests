// Examples of what an earlier mask that can't be read does to a page, as a caller sees them.

import partialmask { Detail, EmailPolicy, Entry, Kind, Label, Masked, Rule, Tie, common_policies }

const visa = "4111 1111 1111 1234"
const mastercard = "5500 0000 0000 1234"
const last_four = "•••• •••• •••• 1234"

fn card(value: Str, earlier: [Text]) -> Entry { Entry { kind: :card, value, earlier } }

fn address(value: Str, earlier: [Text]) -> Entry { Entry { kind: :email, value, earlier } }

fn mask(entries: [Entry]) -> Masked { partialmask.mask(entries, common_policies) }

fn Masked.texts(self) -> List<Text> { @labels.map(label => label.text) }

fn Masked.unreadable(self) -> List<List<Size>> { @labels.map(label => label.unreadable_masks) }

test "a mask that can't be read is listed, and every entry still gets a label" {
  phone = Entry { kind: :phone, value: "+1 415 555 0134" }
  masked = mask([card(visa, ["**** 1234", "ending in 1234"]), phone])
  expect masked.texts() == [last_four, "+1 ••• ••• ••34"]
  expect masked.unreadable() == [[1], []]
  expect masked.labels.map(label => label.is_overexposed) == [true, false]
}

test "every mask that can't be read is listed, in order" {
  masked =
    mask([address("john.smith@gmail.com", ["j***.s***@gmail.com", "j***@gmail.com", "on file"])])
  expect masked.texts() == ["j•••••••••@gmail.com"] and masked.unreadable() == [[0, 2]]
}

test "a label lists only its own entry's masks, even if the value is listed twice" {
  masked = mask([card(visa, ["**** 1234"]), card(visa, ["Visa 1234"])])
  expect masked.texts() == [last_four, last_four] and masked.unreadable() == [[], [0]]
  expect masked.ties == [Tie { first: 0, second: 1 }]
}

test "a blank mask is listed, and showed nothing" {
  entry = card(visa, [each("", " \t", "\u{a0}\u{200b}")])
  expect mask([entry]).labels
    == [Label { text: last_four, is_overexposed: false, unreadable_masks: [0] }]
  expect mask([entry, card(mastercard, [])]).texts()
    == ["4••• •••• •••• 1234", "5••• •••• •••• 1234"]
}

test "details still tell apart an entry with a mask that can't be read" {
  expiries = ["04/27", "09/30"].map(text => Detail { name: "expiry", text })
  masked = mask([
    Entry { ..card(visa, ["**** 9999", last_four]), details: [expiries[0]] },
    Entry { ..card(mastercard, []), details: [expiries[1]] },
  ])
  expect masked.texts() == [last_four, last_four] and masked.unreadable() == [[0], []]
  expect masked.labels.map(label => label.details) == [[expiries[0]], [expiries[1]]]
  expect masked.ties.is_empty()
}

test "a bad value, a bad home or two details of one name still fail the call" {
  entry = card(visa, ["**** 1234", "ending in 1234"])
  expect mask([entry, address("nobody", [])]) fails :invalid_value(1)

  home = partialmask.Home { country_code: "4", trunk_prefix: "0", exit_code: "00" }
  expect partialmask.mask([entry], common_policies, home: home) fails :invalid_home

  details = List.filled(2, Detail { name: "expiry", text: "04/27" })
  expect mask([Entry { ..entry, details }]) fails :repeated_detail(0, 1)
}

// Its reader has seen the j and the n, which are all that john@ may show.
test "a mask that can't be read leaves no room for an extra character, so the tie is reported" {
  readable = address("john@x.org", ["j***@x.org"])
  masked = mask([readable, address("John@x.org", ["j**n at x.org"]), address("joan@x.org", [])])
  expect masked.texts() == List.filled(3, "j•••@x.org") and masked.ties.size == 3
}

// With the standard j, its reader would have three of the four letters.
test "a mask that can't be read leaves no room for a standard character that wasn't surely seen" {
  expect mask([address("john@x.org", ["**hn at x.org"])]).texts() == ["••••@•••••"]
  expect mask([card(visa, ["", "ending in 1234"])]).labels
    == [Label { text: "•••• •••• •••• ••••", is_overexposed: true, unreadable_masks: [0, 1] }]
}

test "a nickname can't show what a mask that can't be read leaves no room for" {
  details = [Detail { name: "nickname", text: "Visa 1234" }]
  expect mask([Entry { ..card(visa, ["starts 4111 1111"]), details }]).labels[0].withheld
    == ["nickname"]
}

test "once its record is mended, a value gets its standard mask back" {
  var entry = card(visa, ["ending in 1234"])
  entry.earlier.push(mask([entry]).labels[0].text)
  entry.earlier[0] = "**** 1234"
  expect mask([entry]).labels == [Label { text: last_four, is_overexposed: false }]
}

test "a mask that can't be read costs nothing if the policy lets the whole value show" {
  email = EmailPolicy {
    name: Rule { standard: [:first(1)], extra: [:all] },
    domain: Rule { standard: [:all] },
    min_hidden: 0,
  }

  policies = partialmask.Policies { ..common_policies, email }
  expect partialmask.mask([address("john@x.org", ["on file"])], policies).labels
    == [Label { text: "j•••@x.org", is_overexposed: false, unreadable_masks: [0] }]
}

test "no text fails the call as an earlier mask" (earlier: List<Text>, pieces: List<u8>) {
  (kind, value) = each(
    (Kind.card, visa),
    (Kind.phone, "+44 7700 900123"),
    (Kind.phone, "0044"),
    (Kind.email, "a*1@4"),
  )

  // Arbitrary text is hardly ever close to a mask, so one more is made of the pieces of masks.
  choices = ["*", "•", "x", "+", "@", " ", "(0)", "0", "1", "4", "a", "\u{301}"]
  close = pieces.map(piece => choices[Int(piece) % choices.size]).join("")
  expect mask([Entry { kind, value, earlier: earlier + [close] }]).labels.size == 1
}
