// Runs far more entries, and far longer ones, than any person has.

import partialmask { Detail, Entry, Home, common_policies }

data WrongAnswer { input: Text }

fn main() {
  // All of these end alike, and each has an issuer of its own.
  cards = List.filled_by(500, at => Entry { kind: :card, value: "{400_000 + at * 397}0000001234" })
  many = partialmask.mask(cards, common_policies)
  labels = Set.of(many.labels.map(label => label.text))
  if not (many.ties.is_empty()
      and labels.size == 500
      and labels.all(text => text.ends_with("••••••1234"))) {
    fail WrongAnswer { input: "many cards" }
  }

  name = "a".repeat(100_000)
  addresses = ["1", "22"].map(ending => Entry { kind: :email, value: "{name}{ending}@{name}" })
  long = partialmask.mask(addresses, common_policies)
  if not (long.ties.is_empty() and long.labels[0].text == "a{"•".repeat(99_999)}1@{name}") {
    fail WrongAnswer { input: "long addresses" }
  }

  // Each spelling is also an earlier mask of itself, which is tried in every form.
  digits = "7".repeat(100_000)
  numbers = ["+44 (0)", "0", "0044 ", ""].map(prefix => {
    Entry { kind: :phone, value: "{prefix}{digits}", earlier: ["{prefix}{digits}"] }
  })

  britain = Home { country_code: "44", trunk_prefix: "0", exit_code: "00" }
  same = partialmask.mask(numbers, common_policies, home: britain)
  if not (same.ties.size == 6
      and same.labels.all(label => label.text == "+44 {"•".repeat(99_998)}77")) {
    fail WrongAnswer { input: "long numbers" }
  }

  // No two of these cards have both the same expiry and the same holder.
  detailed = List.filled_by(500, at => {
    details = [
      Detail { name: "expiry", text: "e{at % 20}" },
      Detail { name: "holder", text: "h{at / 20}" },
    ]
    Entry { ..cards[at], details }
  })

  by_details = partialmask.mask(detailed, common_policies)
  if not (by_details.ties.is_empty()
      and by_details.labels.all(
        label => label.text == "••••••••••••1234" and label.details.size == 2
      )) {
    fail WrongAnswer { input: "many details" }
  }

  // Only the very end of the first nickname is part of an address.
  nicknames =
    ["aaa1", "aaa"].map(ending => Detail { name: "nickname", text: "b".repeat(100_000) + ending })
  named = partialmask.mask(
    List.filled_by(2, at => Entry { ..addresses[at], details: [nicknames[at]] }),
    common_policies,
  )
  if not (named.labels[0].withheld == ["nickname"] and named.labels[1].details == [nicknames[1]]) {
    fail WrongAnswer { input: "long details" }
  }

  // The first address has a long history that can't be read, and so no room to show its ending.
  earlier = List<Text>.filled(100_000, "on file") + ["a***@{name}", "{name} at {name}"]
  unread = partialmask.mask([Entry { ..addresses[0], earlier }, addresses[1]], common_policies)
  if not (unread.ties.size == 1
      and unread.labels[0].text == "a{"•".repeat(100_000)}@{name}"
      and unread.labels[0].unreadable_masks.size == 100_001) {
    fail WrongAnswer { input: "many unreadable masks" }
  }
}
