// Runs far more entries, and far longer ones, than any person has.

import partialmask { Entry, Home, common_policies }

data WrongAnswer { input: Text }

fn main() {
  // All of these end alike, and each has an issuer of its own.
  cards = List.filled_by(500, at => Entry { kind: :card, value: "{400_000 + at * 397}0000001234" })
  many = partialmask.mask(cards, common_policies)
  labels = Set.of(many.labels.map(label => label.text))
  if not (many.ties.is_empty()
      and labels.size == 500
      and labels.all(text => text.ends_with("••••••1234"))) {
    fail WrongAnswer { input: "many cards" }
  }

  name = "a".repeat(100_000)
  addresses = ["1", "22"].map(ending => Entry { kind: :email, value: "{name}{ending}@{name}" })
  long = partialmask.mask(addresses, common_policies)
  if not (long.ties.is_empty() and long.labels[0].text == "a{"•".repeat(99_999)}1@{name}") {
    fail WrongAnswer { input: "long addresses" }
  }

  // Each spelling is also an earlier mask of itself, which is tried in every form.
  digits = "7".repeat(100_000)
  numbers = ["+44 (0)", "0", "0044 ", ""].map(prefix => {
    Entry { kind: :phone, value: "{prefix}{digits}", earlier: ["{prefix}{digits}"] }
  })

  britain = Home { country_code: "44", trunk_prefix: "0", exit_code: "00" }
  same = partialmask.mask(numbers, common_policies, home: britain)
  if not (same.ties.size == 6
      and same.labels.all(label => label.text == "+44 {"•".repeat(99_998)}77")) {
    fail WrongAnswer { input: "long numbers" }
  }
}
