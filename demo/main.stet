// Draws an account page, and draws it again after its owner has changed an address.

import partialmask { Entry, common_policies }

fn main() {
  var entries: List<Entry> = [
    Entry { kind: :card, value: "4111 1100 0000 1234" },
    Entry { kind: :card, value: "4111 2200 0000 1234", earlier: ["**** 1234"] },
    Entry { kind: :card, value: "5500 0011 1111 0004" },
    Entry { kind: :card, value: "5500 0022 2222 0004" },
    Entry { kind: :phone, value: "+1 415 555 0134" },
    Entry { kind: :phone, value: "+1 212 555 0134" },
    Entry { kind: :email, value: "john@example.com" },
    Entry { kind: :email, value: "jody@example.com" },
  ]

  Console.print("Your account")
  show_page(edit entries)

  // john@ has now shown the two letters that it may, and joan@ has both of them.
  _ = entries.pop()
  entries.push(Entry { kind: :email, value: "joan@example.com" })
  Console.print("\nAfter replacing the last address")
  show_page(edit entries)
}

fn show_page(edit entries: List<Entry>) {
  masked = partialmask.mask(entries, common_policies)
  for at, label in masked.labels {
    // A real program saves this with the value, before it shows the label.
    entries[at].earlier.push_unique(label.text)

    advice = if masked.is_tied(at) { "  (tied: add a nickname)" } else { "" }
    Console.print("  {entries[at].kind.name.pad_end(6)} {label.text}{advice}")
  }
}
