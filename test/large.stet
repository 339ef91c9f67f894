// Runs far more entries, and far longer ones, than any person has.

import partialmask { Entry, common_policies }

data WrongAnswer { input: Text }

fn main() {
  // All of these end alike, and each has an issuer of its own.
  cards = List.filled_by(500, at => Entry { kind: :card, value: "{400_000 + at * 397}0000001234" })
  many = partialmask.mask(cards, common_policies)
  labels = Set.of(many.labels.map(label => label.text))
  if not (many.ties.is_empty()
      and labels.size == 500
      and labels.all(text => text.ends_with("••••••1234"))) {
    fail WrongAnswer { input: "many cards" }
  }

  name = "a".repeat(100_000)
  addresses = ["1", "22"].map(ending => Entry { kind: :email, value: "{name}{ending}@{name}" })
  long = partialmask.mask(addresses, common_policies)
  if not (long.ties.is_empty() and long.labels[0].text == "a{"•".repeat(99_999)}1@{name}") {
    fail WrongAnswer { input: "long addresses" }
  }
}
