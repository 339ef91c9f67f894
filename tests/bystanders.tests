// Examples of an entry that no character can tell from the others, and that has to leave theirs
// alone.

import partialmask { Detail, Entry, Masked, Tie }
import ./helpers { mask_common, texts_of }

// Masks the entries with one more at the end, which mustn't change their labels.
fn mask_with(entries: [Entry], bystander: Entry) -> Masked {
  masked = mask_common(entries + [bystander])
  expect masked.labels[..entries.size] == mask_common(entries).labels
  masked
}

fn ties_with(second: Size) -> List<Tie> { List.filled_by(second, first => Tie { first, second }) }

test "an address that ties with everything leaves the others their labels" {
  names = "alex adam alan amir scott steve susan sarah jenny josh joseph jason mary mona marta mike"
  addresses = names.words().map(name => Entry { kind: :email, value: "{name}@x.com" })
  masked = mask_with(addresses, Entry { kind: :email, value: "hr@x.com" })
  expect texts_of(masked)[..4] == ["a••x@x.com", "a••m@x.com", "a••n@x.com", "a••r@x.com"]
  expect texts_of(masked)[16] == "••@x.com"

  among_others: List<Tie> = [Tie { first: 9, second: 10 }, Tie { first: 12, second: 14 }]
  expect masked.ties == (among_others + ties_with(16)).sorted_by(tie => tie.first)
  expect masked.is_optimal
}

fn ten_cards(details: [Detail]) -> List<Entry> {
  first = ["4101 10", "4580 94", "4231 00", "4702 29", "4288 64"]
  second = ["4693 09", "4857 11", "4377 88", "4659 11", "4009 41"]
  numbers = first.map(start => "{start}00 0000 1234") + second.map(start => "{start}00 0000 5678")
  numbers.map(value => Entry { kind: :card, value, details })
}

const unreadable = Entry { kind: :card, value: "5500 0000 0000 0004", earlier: ["Visa 0004"] }

test "a card with a mask that can't be read draws no digits out of the others" {
  masked = mask_with(ten_cards([]), unreadable)
  expect texts_of(masked)[..5] == [1, 9, 0, 2, 6].map(digit => "•••• {digit}••• •••• 1234")
  expect texts_of(masked)[10] == "•••• •••• •••• ••••"
  expect masked.ties == ties_with(10) and masked.is_optimal
}

test "a card that only its expiry tells from the others draws no digits out of them" {
  cards = ten_cards([Detail { name: "expiry", text: "06/27" }])
  added = Entry { ..unreadable, details: [Detail { name: "expiry", text: "09/31" }] }
  masked = mask_common(cards + [added])
  expect texts_of(masked)[..10] == texts_of(mask_common(cards))
  expect masked.ties.is_empty()
}
