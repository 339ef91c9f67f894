// Masks a person's cards, phone numbers and email addresses for display, and shows just enough
// permitted details and characters to tell them apart.

pub module

part mask/reading, mask/choosing, mask/labeling, mask/specs

import ./core/captions { Caption }
import ./core/collisions
import ./core/details { Screened, Selection }
import ./core/histories { History }
import ./core/layouts { Layout }
import ./core/masking { Mask, Subject }
import ./core/phones
import ./core/policies as rules { Policy }
import ./core/search
import ./core/secrets { Secrets }
import ./core/values { Value }

pub type Kind = values.Kind
pub type Span = rules.Span
pub type Rule = rules.Rule
pub type Home = phones.Home
pub type Detail = details.Detail

// In each policy, `min_hidden` counts both parts together, and `standard_details` names the details
// that always show. `extra_details` names those that show only to tell entries apart, best first.
// Any other detail is ignored.
//
// The issuer is the first six digits.
pub data CardPolicy {
  issuer: Rule,
  account: Rule,
  min_hidden: Size,
  standard_details: List<Text> = [],
  extra_details: List<Text> = [],
}

// A number has a country code only if it's written with a +, or the call's home gives it one.
pub data PhonePolicy {
  country_code: Rule,
  number: Rule,
  min_hidden: Size,
  standard_details: List<Text> = [],
  extra_details: List<Text> = [],
}

// The parts are on each side of the last @.
pub data EmailPolicy {
  name: Rule,
  domain: Rule,
  min_hidden: Size,
  standard_details: List<Text> = [],
  extra_details: List<Text> = [],
}

pub data Policies { card: CardPolicy, phone: PhonePolicy, email: EmailPolicy }

// The masks that account pages commonly use.
pub const common_policies: Policies = Policies {
  card: CardPolicy {
    issuer: Rule { extra: [:all] },
    account: Rule { standard: [:last(4)] },
    min_hidden: 6,
    standard_details: ["nickname"],
    extra_details: ["expiry", "holder"],
  },
  phone: PhonePolicy {
    country_code: Rule { standard: [:all] },
    number: Rule { standard: [:last(2)], extra: [:last(4), :first(3)], min_hidden: 5 },
    min_hidden: 5,
    standard_details: ["nickname"],
  },
  email: EmailPolicy {
    name: Rule { standard: [:first(1)], extra: [:first(3), :last(2)], min_hidden: 2 },
    domain: Rule { standard: [:all] },
    min_hidden: 1,
    standard_details: ["nickname"],
  },
}

// `earlier` has the masks that have already been shown for this value, here or anywhere else.
pub data Entry { kind: Kind, value: Text, earlier: List<Text> = [], details: List<Detail> = [] }

// `is_overexposed` means that the earlier masks break the policy by themselves, counting all that
// they may have shown. The text then shows nothing that they didn't. One that can't be read may
// have shown the whole value, unless it's blank.
pub data Label {
  text: Text,  // Just the masked value, to save and pass back as an earlier mask.
  is_overexposed: Bool,
  details: List<Detail> = [],  // To show beside the text, in the policy's order.
  withheld: List<Text> = [],  // The names of listed details that spell out something that's hidden.
  unreadable_masks: List<Size> = [],  // Indexes into its own entry's `earlier`, in rising order.
}

// The indexes of two entries whose labels don't tell them apart. `first` is less than `second`.
pub type Tie = collisions.Pair

pub data Masked {
  labels: List<Label>,  // One for each entry, in the same order.
  ties: List<Tie>,
  is_optimal: Bool,  // If not, a larger `max_steps` might leave fewer ties or show less.
}

pub fn Masked.is_tied(self, entry: Size) -> Bool {
  @ties.any(tie => tie.first == entry or tie.second == entry)
}

// These hold indexes and no text, so that logging one can't leak a value.
pub type Problem =
  | invalid_value(entry: Size)
  | invalid_home
  | repeated_detail(entry: Size, detail: Size)

Problem is Shown {
  fn text(self) -> Text {
    match self {
      :invalid_value(entry) => "entry {entry} isn't a value of its kind"
      :invalid_home => "a home needs one whole country code and an exit code, and only digits"
      :repeated_detail(entry, at) => "detail {at} of entry {entry} has the name of an earlier one"
    }
  }
}

pub const default_max_steps = 100_000

// Returns a label for each of one person's entries. `max_steps` bounds the search for the best
// labels, for each group of entries that collide. The policies are kept whatever it is. With a
// `home`, a phone number with no + is read as it would be dialed there.
pub fn mask(
  entries: [Entry],
  policies: Policies,
  max_steps: Size = default_max_steps,
  home: Home? = none,
) -> Masked fails Problem {
  // Which positions each label shows, and would show with no extras. The claims below hold these to
  // the caller's own arguments, in the terms of mask/specs.stet.
  spec chosen = choose(read_entries(entries, home), policies, max_steps).masks
  spec standard = standard_masks(read_entries(entries, home), policies)

  claim succeeds == (is_valid_home(home) and every entry in entries { is_valid_entry(entry, home) })
  claim if fails problem {
    if is_valid_home(home) { is_to_blame(problem, entries, home) } else { problem is :invalid_home }
  }

  claim if succeeds {
    result.labels.size == entries.size
      and chosen.size == entries.size
      and every at, entry in entries {
        belongs_to(chosen[at].subject, entry, entries, policies, home)
          and masking.is_safe(chosen[at].subject, chosen[at].shown)
          and values.parse(entry.kind, entry.value, home) is some(spelling)
          and is_label_of(result.labels[at], spelling.layout, chosen[at])
      }
  }

  claim if succeeds {
    has_one_mask_per_value(chosen) and are_widened_from(chosen, standard)
  }

  claim if succeeds {
    every at, entry in entries {
      has_right_details(result.labels[at], entry.kind, entry.details, policies, standard)
    }
  }

  claim if succeeds {
    every tie: Tie { result.ties.has(tie) == is_tie(chosen, result.labels, tie) }
  }

  claim if succeeds {
    every at, entry in entries {
      histories.are_unreadable(
        result.labels[at].unreadable_masks,
        entry.earlier,
        chosen[at].subject.value,
        home,
      )
    }
  }

  // Whatever a mask that can't be read really showed, no label of its value takes that too far.
  claim if succeeds {
    every at, entry in entries { allows_for_unreadable(chosen[at], entries, home) }
  } by {
    unreadable_leaks_nothing(chosen[at], entry, entries, policies, home)
  }

  if home is some(given) and not given.is_valid() { fail :invalid_home }
  label_readings(read_entries(entries, home), policies, max_steps)
}
