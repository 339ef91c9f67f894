// Masks a person's cards, phone numbers and email addresses for display, and reveals just enough
// permitted characters to tell them apart.

pub module

import ./core/collisions
import ./core/earlier
import ./core/masking { Mask, Subject }
import ./core/policies as rules { Policy }
import ./core/search
import ./core/values { Layout, Value }

pub type Kind = values.Kind
pub type Span = rules.Span
pub type Rule = rules.Rule

// The issuer is the first six digits. In each policy, `min_hidden` counts both parts together.
pub data CardPolicy { issuer: Rule, account: Rule, min_hidden: Size }

// Only a number that's written with a + has a country code.
pub data PhonePolicy { country_code: Rule, number: Rule, min_hidden: Size }

// The parts are on each side of the last @.
pub data EmailPolicy { name: Rule, domain: Rule, min_hidden: Size }

pub data Policies { card: CardPolicy, phone: PhonePolicy, email: EmailPolicy }

// The masks that account pages commonly use.
pub const common_policies: Policies = Policies {
  card: CardPolicy {
    issuer: Rule { extra: [:all] },
    account: Rule { standard: [:last(4)] },
    min_hidden: 6,
  },
  phone: PhonePolicy {
    country_code: Rule { standard: [:all] },
    number: Rule { standard: [:last(2)], extra: [:last(4), :first(3)], min_hidden: 5 },
    min_hidden: 5,
  },
  email: EmailPolicy {
    name: Rule { standard: [:first(1)], extra: [:first(3), :last(2)], min_hidden: 2 },
    domain: Rule { standard: [:all] },
    min_hidden: 1,
  },
}

fn Policies.of_kind(self, kind: Kind) -> Policy {
  match kind {
    :card => Policy { head: @card.issuer, tail: @card.account, min_hidden: @card.min_hidden }
    :phone => Policy {
      head: @phone.country_code,
      tail: @phone.number,
      min_hidden: @phone.min_hidden,
    }
    :email => Policy { head: @email.name, tail: @email.domain, min_hidden: @email.min_hidden }
  }
}

// `earlier` has the masks that have already been shown for this value, here or anywhere else.
pub data Entry { kind: Kind, value: Text, earlier: List<Text> = [] }

// `is_overexposed` means that the earlier masks break the policy by themselves. The label then
// shows nothing that they didn't.
pub data Label { text: Text, is_overexposed: Bool }

// The indexes of two entries whose labels don't tell them apart. `first` is less than `second`.
pub type Tie = collisions.Pair

pub data Masked {
  labels: List<Label>,  // One for each entry, in the same order.
  ties: List<Tie>,
  is_optimal: Bool,  // If not, a larger `max_steps` might leave fewer ties or show less.
}

pub fn Masked.is_tied(self, entry: Size) -> Bool {
  @ties.any(tie => tie.first == entry or tie.second == entry)
}

// These hold indexes and no text, so that logging one can't leak a value.
pub type Problem = invalid_value(entry: Size) | invalid_earlier_mask(entry: Size, mask: Size)

Problem is Shown {
  fn text(self) -> Text {
    match self {
      :invalid_value(entry) => "entry {entry} isn't a value of its kind"
      :invalid_earlier_mask(entry, at) =>
        "earlier mask {at} of entry {entry} doesn't line up with its value"
    }
  }
}

pub const default_max_steps = 100_000

// Returns a label for each of one person's entries. `max_steps` bounds the search for the best
// labels, for each group of entries that collide. The policies are kept whatever it is.
pub fn mask(entries: [Entry], policies: Policies, max_steps: Size = default_max_steps) -> Masked
    fails Problem {
  label_readings(read_entries(entries), policies, max_steps)
}

fn label_readings(readings: [Reading], policies: Policies, max_steps: Size) -> Masked {
  // Every Mask is safe for its subject, so these carry that over to what the caller gets.
  spec chosen = choose_masks(readings, policies, max_steps).0

  claim result.labels.size == readings.size
  claim every at, reading in readings {
    result.labels[at].text == reading.layout.fill(chosen[at].characters())
  }

  claim every tie: Tie { result.ties.has(tie) == collisions.is_tie(chosen, tie) }

  (masks, is_optimal) = choose_masks(readings, policies, max_steps)
  labels = List.filled_by(masks.size, at => label(readings[at].layout, masks[at]))
  Masked { labels, ties: collisions.among(masks), is_optimal }
}

// An entry's value, and the positions that its own earlier masks showed.
data Reading { value: Value, layout: Layout, seen: List<Int> }

fn read_entries(entries: [Entry]) -> List<Reading> fails Problem {
  var readings = List<Reading>()
  for index, entry in entries { readings.push(read_entry(entry, index)) }
  readings
}

fn read_entry(entry: Entry, index: Size) -> Reading fails Problem {
  spelling = values.parse(entry.kind, entry.value) else fail :invalid_value(index)

  var seen = List<Int>()
  for at, text in entry.earlier {
    seen += earlier.positions_shown(spelling.value, text) else fail :invalid_earlier_mask(index, at)
  }

  Reading { value: spelling.value, layout: spelling.layout, seen }
}

// Returns a mask for each reading, and whether they're optimal. A value that's listed twice has one
// history and gets one mask, since two masks could together show too much.
fn choose_masks(readings: [Reading], policies: Policies, max_steps: Size) -> (List<Mask>, Bool) {
  claim result.0.size == readings.size
  claim every at, chosen in result.0 {
    chosen.subject.value == readings[at].value and is_faithful(chosen.subject, readings, policies)
  }

  distinct = Set.of(readings.map(reading => reading.value)).keys()
  var masks = distinct.map(value => Mask.standard(subject_of(value, readings, policies)))
  is_optimal = search.tell_apart(edit masks, max_steps)
  chosen = readings.map(reading => masks[distinct.find(reading.value) else panic("it's listed")])
  (chosen, is_optimal)
}

fn subject_of(value: Value, readings: [Reading], policies: Policies) -> Subject {
  claim result.value == value and is_faithful(result, readings, policies)

  var seen = Set<Int>()
  for reading in readings {
    if reading.value == value { seen.extend(reading.seen) }
  }

  Subject { value, policy: policies.of_kind(value.kind), seen }
}

// The subject has its kind's policy, and all that was seen of its value under any entry.
spec fn is_faithful(subject: Subject, readings: [Reading], policies: Policies) -> Bool {
  rules_used = (subject.policy.head, subject.policy.tail, subject.policy.min_hidden)
  rules_given = match subject.value.kind {
    :card => (policies.card.issuer, policies.card.account, policies.card.min_hidden)
    :phone => (policies.phone.country_code, policies.phone.number, policies.phone.min_hidden)
    :email => (policies.email.name, policies.email.domain, policies.email.min_hidden)
  }

  rules_used == rules_given and every reading in readings {
    reading.value != subject.value or every at in reading.seen { subject.seen.has(at) }
  }
}

fn label(layout: Layout, chosen: Mask) -> Label {
  Label { text: layout.fill(chosen.characters()), is_overexposed: chosen.subject.is_overexposed() }
}
