// Examples of what an earlier mask that can't be read does to a page, as a caller sees them.

import partialmask { Detail, EmailPolicy, Entry, Kind, Label, Masked, Rule, Tie, common_policies }
import ./helpers { address, card, mask_common, mastercard, phone, texts_of, visa }

const last_four = "•••• •••• •••• 1234"

fn Masked.unreadable(self) -> List<List<Size>> { @labels.map(label => label.unreadable_masks) }

test "a mask that can't be read is listed, and every entry still gets a label" {
  masked =
    mask_common([card(visa, earlier: ["**** 1234", "ending in 1234"]), phone("+1 415 555 0134")])
  expect texts_of(masked) == [last_four, "+1 ••• ••• ••34"]
  expect masked.unreadable() == [[1], []]
  expect masked.labels.map(label => label.is_overexposed) == [true, false]
}

test "every mask that can't be read is listed, in order" {
  masked = mask_common([
    address("john.smith@gmail.com", earlier: ["j***.s***@gmail.com", "j***@gmail.com", "on file"]),
  ])
  expect texts_of(masked) == ["j•••••••••@gmail.com"] and masked.unreadable() == [[0, 2]]
}

test "a label lists only its own entry's masks, even if the value is listed twice" {
  masked = mask_common([card(visa, earlier: ["**** 1234"]), card(visa, earlier: ["Visa 1234"])])
  expect texts_of(masked) == [last_four, last_four] and masked.unreadable() == [[], [0]]
  expect masked.ties == [Tie { first: 0, second: 1 }]
}

test "a blank mask is listed, and showed nothing" {
  entry = card(visa, earlier: [each("", " \t", "\u{a0}\u{200b}")])
  expect mask_common([entry]).labels
    == [Label { text: last_four, is_overexposed: false, unreadable_masks: [0] }]
  expect texts_of(mask_common([entry, card(mastercard)]))
    == ["4••• •••• •••• 1234", "5••• •••• •••• 1234"]
}

test "details still tell apart an entry with a mask that can't be read" {
  expiries = ["04/27", "09/30"].map(text => Detail { name: "expiry", text })
  masked = mask_common([
    Entry { ..card(visa, earlier: ["**** 9999", last_four]), details: [expiries[0]] },
    Entry { ..card(mastercard), details: [expiries[1]] },
  ])
  expect texts_of(masked) == [last_four, last_four] and masked.unreadable() == [[0], []]
  expect masked.labels.map(label => label.details) == [[expiries[0]], [expiries[1]]]
  expect masked.ties.is_empty()
}

test "a bad value, a bad home or two details of one name still fail the call" {
  entry = card(visa, earlier: ["**** 1234", "ending in 1234"])
  expect mask_common([entry, address("nobody")]) fails :invalid_value(1)

  home = partialmask.Home { country_code: "4", trunk_prefix: "0", exit_code: "00" }
  expect mask_common([entry], home) fails :invalid_home

  details = List.filled(2, Detail { name: "expiry", text: "04/27" })
  expect mask_common([Entry { ..entry, details }]) fails :repeated_detail(0, 1)
}

// Its reader has seen the j and the n, which are all that john@ may show.
test "a mask that can't be read leaves no room for an extra character, so the tie is reported" {
  readable = address("john@x.org", earlier: ["j***@x.org"])
  masked = mask_common([
    readable,
    address("John@x.org", earlier: ["j**n at x.org"]),
    address("joan@x.org"),
  ])
  expect texts_of(masked) == List.filled(3, "j•••@x.org") and masked.ties.size == 3
}

// With the standard j, its reader would have three of the four letters.
test "a mask that can't be read leaves no room for a standard character that wasn't surely seen" {
  expect texts_of(mask_common([address("john@x.org", earlier: ["**hn at x.org"])]))
    == ["••••@•••••"]
  expect mask_common([card(visa, earlier: ["", "ending in 1234"])]).labels
    == [Label { text: "•••• •••• •••• ••••", is_overexposed: true, unreadable_masks: [0, 1] }]
}

test "a nickname can't show what a mask that can't be read leaves no room for" {
  entry = card(visa, earlier: ["starts 4111 1111"], details: ["nickname=Visa 1234"])
  expect mask_common([entry]).labels[0].withheld == ["nickname"]
}

test "once its record is mended, a value gets its standard mask back" {
  var entry = card(visa, earlier: ["ending in 1234"])
  entry.earlier.push(mask_common([entry]).labels[0].text)
  entry.earlier[0] = "**** 1234"
  expect mask_common([entry]).labels == [Label { text: last_four, is_overexposed: false }]
}

test "a mask that can't be read costs nothing if the policy lets the whole value show" {
  email = EmailPolicy {
    name: Rule { standard: [:first(1)], extra: [:all] },
    domain: Rule { standard: [:all] },
    min_hidden: 0,
  }

  policies = partialmask.Policies { ..common_policies, email }
  expect partialmask.mask([address("john@x.org", earlier: ["on file"])], policies).labels
    == [Label { text: "j•••@x.org", is_overexposed: false, unreadable_masks: [0] }]
}

test "no text fails the call as an earlier mask" (earlier: List<Text>, pieces: List<u8>) {
  (kind, value) = each(
    (Kind.card, visa),
    (Kind.phone, "+44 7700 900123"),
    (Kind.phone, "0044"),
    (Kind.email, "a*1@4"),
  )

  // Arbitrary text is hardly ever close to a mask, so one more is made of the pieces of masks.
  choices = ["*", "•", "x", "+", "@", " ", "(0)", "0", "1", "4", "a", "\u{301}"]
  close = pieces.map(piece => choices[Int(piece) % choices.size]).join("")
  expect mask_common([Entry { kind, value, earlier: earlier + [close] }]).labels.size == 1
}
