// A case is a page in the model's form. This runs one through the package, reads the answer back
// into that form, and asks the model what the page allows.

import partialmask {
  CardPolicy, Detail, EmailPolicy, Entry, Kind, Label, Masked, PhonePolicy, Policies,
}
import ./model { Policy }

// The entries are in the model's form, and there's a policy for each kind.
pub data Case { policies: List<Policy>, entries: List<Entry>, max_steps: Size, seed: Int = 0 }

pub fn Case.policy(self, kind: Kind) -> read Policy { @policies[Int(kind)] }

pub fn Case.policy_of(self, entry: Int) -> read Policy { @policy(@entries[entry].kind) }

pub fn Case.run(self) -> Masked {
  card = @policy(:card)
  phone = @policy(:phone)
  email = @policy(:email)
  policies = Policies {
    card: CardPolicy {
      issuer: card.head,
      account: card.tail,
      min_hidden: card.min_hidden,
      standard_details: card.standard_details,
      extra_details: card.extra_details,
    },
    phone: PhonePolicy {
      country_code: phone.head,
      number: phone.tail,
      min_hidden: phone.min_hidden,
      standard_details: phone.standard_details,
      extra_details: phone.extra_details,
    },
    email: EmailPolicy {
      name: email.head,
      domain: email.tail,
      min_hidden: email.min_hidden,
      standard_details: email.standard_details,
      extra_details: email.extra_details,
    },
  }

  var spelled = List<Entry>()
  for at, entry in @entries {
    earlier = entry.earlier.map(label => {
      if model.can_be_read(label) { spell(entry.kind, label, at + 1) } else { copy label }
    })

    spelled.push(Entry { ..entry, value: spell(entry.kind, entry.value, at), earlier })
  }

  masked = partialmask.mask(spelled, policies, @max_steps)
  expect masked.labels.map(label => label.unreadable_masks) == @entries.map(model.unreadable_masks)
  masked
}

// Writes a value or a mask as a caller would. Neighbors get different styles, so that a value
// that's listed twice may have two spellings.
fn spell(kind: Kind, plain: Str, style: Int) -> Text {
  gap = ["", " ", "-"][style % 3]
  text = match kind {
    :card => plain.replace("@", gap)
    :phone => "{if plain.starts_with("@") { "" } else { "+" }}{plain.replace("@", gap)}"
    :email => if style % 2 == 0 { copy plain } else { plain.upper_ascii() }
  }

  // The model reads a mask by position. For a number with no plus, only bullets have to mean that.
  if kind is :phone and plain.starts_with("@") { return text.replace("*", "•") }
  text.replace("*", ["*", "•", "x", "X"][style % if kind is :email { 2 } else { 4 }])
}

pub fn Case.labels(self, masked: Masked) -> List<Text> {
  expect masked.labels.size == @entries.size
  List.filled_by(@entries.size, at => model.plain(@entries[at].kind, masked.labels[at].text))
}

// Their texts are in the model's form, since an entry's spelling changes with its index.
pub fn Case.whole_labels(self, masked: Masked) -> List<Label> {
  texts = @labels(masked)
  List.filled_by(texts.size, at => Label { ..masked.labels[at], text: texts[at] })
}

pub fn shown_details(masked: Masked) -> List<List<Detail>> {
  masked.labels.map(label => label.details)
}

pub fn Case.is_same_value(self, a: Int, b: Int) -> Bool {
  @entries[a].kind == @entries[b].kind and @entries[a].value == @entries[b].value
}

pub fn Case.seen(self, entry: Int) -> model.History {
  model.history(@entries, @entries[entry].kind, @entries[entry].value)
}

pub fn Case.choices(self, entry: Int) -> List<Text> {
  model.choices(@policy_of(entry), @seen(entry), @entries[entry].value)
}

// All that each entry could show.
pub fn Case.usable(self) -> List<List<Detail>> {
  @entries.map(entry => {
    model.listed(@policy(entry.kind), entry).filter(detail => not @is_withheld(detail))
  })
}

fn Case.is_withheld(self, detail: Detail) -> Bool {
  for at, entry in @entries {
    standard = model.standard(@policy_of(at), @seen(at), entry.value)
    if model.gives_away(detail.text, entry.kind, entry.value, standard) { return true }
  }

  false
}

pub fn Case.is_extra(self, entry: Int, detail: Detail) -> Bool {
  not @policy_of(entry).standard_details.has(detail.name)
}

// Whether anything that's permitted could tell an entry from one that it collides with.
pub fn Case.could_tell_apart(self, entry: Int) -> Bool {
  standard = List.filled_by(@entries.size, at => @choices(at)[0])
  usable = @usable()
  always = List.filled_by(usable.size, at => usable[at].filter(detail => not @is_extra(at, detail)))
  model.ties(@entries, standard, always).any(((first, second)) => {
    (first == entry or second == entry)
      and (not model.ties(@entries, standard, usable).has((first, second))
        or model.any_are_apart(@choices(first), @choices(second)))
  })
}

// Ties, new characters, all characters, extra details, and the sum of those details' places.
// They're counted over the entries that don't repeat an earlier one's value and details.
pub fn Case.cost(
  self,
  counted: [Int],
  labels: [Text],
  shown: [List<Detail>],
) -> (Int, Int, Int, Int, Int) {
  places = counted.flat_map(at => {
    shown[at]
      .filter(detail => @is_extra(at, detail))
      .map(detail => @policy_of(at).extra_details.find(detail.name) else panic("it's listed"))
  })

  (
    model.ties(@entries, labels, shown).count(((a, b)) => counted.has(a) and counted.has(b)),
    counted.sum(at => model.newly_shown(@seen(at).possible, labels[at])),
    counted.sum(at => labels[at].size - labels[at].count("*")),
    places.size,
    places.sum(),
  )
}

pub fn Case.counted_entries(self) -> List<Int> {
  keys = @usable().map(usable => usable.map(detail => (detail.name, detail.text.lower_ascii())))
  var counted = List<Int>()
  for at in 0..@entries.size {
    if not counted.any(other => @is_same_value(at, other) and keys[at] == keys[other]) {
      counted.push(at)
    }
  }

  counted
}

// Every choice of labels in which entries with one value show the same characters.
pub fn Case.ways_to_mask(self) -> List<List<Text>> {
  var ways: List<List<Text>> = [[]]
  for at in 0..@entries.size {
    ways = @choices(at).flat_map(label => ways.map(way => way + [label]))
    for other in 0..at {
      if @is_same_value(at, other) { ways.retain(way => way[at] == way[other]) }
    }
  }

  ways
}

pub fn Case.ways_to_show_details(self) -> List<List<List<Detail>>> {
  var ways: List<List<List<Detail>>> = [[]]
  for at, usable in @usable() {
    var choices: List<List<Detail>> = [usable.filter(detail => not @is_extra(at, detail))]
    for detail in usable {
      if @is_extra(at, detail) { choices += choices.map(choice => choice + [detail]) }
    }

    ways = choices.flat_map(choice => ways.map(way => way + [choice]))
  }

  ways
}
