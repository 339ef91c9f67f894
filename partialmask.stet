// Masks a person's cards, phone numbers and email addresses for display, and reveals just enough
// permitted characters to tell them apart.

pub module

import ./core/masking { Mask, Subject }
import ./core/policies as rules { Policy }
import ./core/values

pub type Kind = values.Kind
pub type Span = rules.Span
pub type Rule = rules.Rule

// The issuer is the first six digits. In each policy, `min_hidden` counts both parts together.
pub data CardPolicy { issuer: Rule, account: Rule, min_hidden: Size }

// Only a number that's written with a + has a country code.
pub data PhonePolicy { country_code: Rule, number: Rule, min_hidden: Size }

// The parts are on each side of the last @.
pub data EmailPolicy { name: Rule, domain: Rule, min_hidden: Size }

pub data Policies { card: CardPolicy, phone: PhonePolicy, email: EmailPolicy }

// The masks that account pages commonly use.
pub const common_policies: Policies = Policies {
  card: CardPolicy {
    issuer: Rule { extra: [:all] },
    account: Rule { standard: [:last(4)] },
    min_hidden: 6,
  },
  phone: PhonePolicy {
    country_code: Rule { standard: [:all] },
    number: Rule { standard: [:last(2)], extra: [:last(4), :first(3)], min_hidden: 5 },
    min_hidden: 5,
  },
  email: EmailPolicy {
    name: Rule { standard: [:first(1)], extra: [:first(3), :last(2)], min_hidden: 2 },
    domain: Rule { standard: [:all] },
    min_hidden: 1,
  },
}

fn Policies.of_kind(self, kind: Kind) -> Policy {
  match kind {
    :card => Policy { head: @card.issuer, tail: @card.account, min_hidden: @card.min_hidden }
    :phone => Policy {
      head: @phone.country_code,
      tail: @phone.number,
      min_hidden: @phone.min_hidden,
    }
    :email => Policy { head: @email.name, tail: @email.domain, min_hidden: @email.min_hidden }
  }
}

pub data Entry { kind: Kind, value: Text }

pub data Label { text: Text }

// `labels` has one label for each entry, in the same order.
pub data Masked { labels: List<Label> }

// These hold indexes and no text, so that logging one can't leak a value.
pub type Problem = invalid_value(entry: Size)

Problem is Shown {
  fn text(self) -> Text {
    match self {
      :invalid_value(entry) => "entry {entry} isn't a value of its kind"
    }
  }
}

// Returns a label for each of one person's entries.
pub fn mask(entries: [Entry], policies: Policies) -> Masked fails Problem {
  var labels = List<Label>()
  for index, entry in entries {
    spelling = values.parse(entry.kind, entry.value) else fail :invalid_value(index)
    subject = Subject { value: spelling.value, policy: policies.of_kind(entry.kind), seen: Set() }
    labels.push(Label { text: spelling.layout.fill(Mask.standard(subject).characters()) })
  }

  Masked { labels }
}
