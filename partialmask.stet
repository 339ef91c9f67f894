// Masks a person's cards, phone numbers and email addresses for display, and shows just enough
// permitted details and characters to tell them apart.

pub module

import ./core/captions { Caption }
import ./core/collisions
import ./core/details { Screened, Selection }
import ./core/histories { History }
import ./core/layouts { Layout }
import ./core/masking { Mask, Subject }
import ./core/phones
import ./core/policies as rules { Policy }
import ./core/search
import ./core/secrets { Secrets }
import ./core/values { Value }

pub type Kind = values.Kind
pub type Span = rules.Span
pub type Rule = rules.Rule
pub type Home = phones.Home
pub type Detail = details.Detail

// In each policy, `min_hidden` counts both parts together, and `standard_details` names the details
// that always show. `extra_details` names those that show only to tell entries apart, best first.
// Any other detail is ignored.
//
// The issuer is the first six digits.
pub data CardPolicy {
  issuer: Rule,
  account: Rule,
  min_hidden: Size,
  standard_details: List<Text> = [],
  extra_details: List<Text> = [],
}

// A number has a country code only if it's written with a +, or the call's home gives it one.
pub data PhonePolicy {
  country_code: Rule,
  number: Rule,
  min_hidden: Size,
  standard_details: List<Text> = [],
  extra_details: List<Text> = [],
}

// The parts are on each side of the last @.
pub data EmailPolicy {
  name: Rule,
  domain: Rule,
  min_hidden: Size,
  standard_details: List<Text> = [],
  extra_details: List<Text> = [],
}

pub data Policies { card: CardPolicy, phone: PhonePolicy, email: EmailPolicy }

// The masks that account pages commonly use.
pub const common_policies: Policies = Policies {
  card: CardPolicy {
    issuer: Rule { extra: [:all] },
    account: Rule { standard: [:last(4)] },
    min_hidden: 6,
    standard_details: ["nickname"],
    extra_details: ["expiry", "holder"],
  },
  phone: PhonePolicy {
    country_code: Rule { standard: [:all] },
    number: Rule { standard: [:last(2)], extra: [:last(4), :first(3)], min_hidden: 5 },
    min_hidden: 5,
    standard_details: ["nickname"],
  },
  email: EmailPolicy {
    name: Rule { standard: [:first(1)], extra: [:first(3), :last(2)], min_hidden: 2 },
    domain: Rule { standard: [:all] },
    min_hidden: 1,
    standard_details: ["nickname"],
  },
}

fn Policies.of_kind(self, kind: Kind) -> Policy {
  match kind {
    :card => Policy { head: @card.issuer, tail: @card.account, min_hidden: @card.min_hidden }
    :phone => Policy {
      head: @phone.country_code,
      tail: @phone.number,
      min_hidden: @phone.min_hidden,
    }
    :email => Policy { head: @email.name, tail: @email.domain, min_hidden: @email.min_hidden }
  }
}

fn Policies.for_details(self, kind: Kind) -> details.Policy {
  match kind {
    :card => details.Policy { standard: @card.standard_details, extra: @card.extra_details }
    :phone => details.Policy { standard: @phone.standard_details, extra: @phone.extra_details }
    :email => details.Policy { standard: @email.standard_details, extra: @email.extra_details }
  }
}

// `earlier` has the masks that have already been shown for this value, here or anywhere else.
pub data Entry { kind: Kind, value: Text, earlier: List<Text> = [], details: List<Detail> = [] }

// `is_overexposed` means that the earlier masks break the policy by themselves, counting all that
// they may have shown. The text then shows nothing that they didn't. One that can't be read may
// have shown the whole value, unless it's blank.
pub data Label {
  text: Text,  // Just the masked value, to save and pass back as an earlier mask.
  is_overexposed: Bool,
  details: List<Detail> = [],  // To show beside the text, in the policy's order.
  withheld: List<Text> = [],  // The names of listed details that spell out something that's hidden.
  unreadable_masks: List<Size> = [],  // Indexes into its own entry's `earlier`, in rising order.
}

// The indexes of two entries whose labels don't tell them apart. `first` is less than `second`.
pub type Tie = collisions.Pair

pub data Masked {
  labels: List<Label>,  // One for each entry, in the same order.
  ties: List<Tie>,
  is_optimal: Bool,  // If not, a larger `max_steps` might leave fewer ties or show less.
}

pub fn Masked.is_tied(self, entry: Size) -> Bool {
  @ties.any(tie => tie.first == entry or tie.second == entry)
}

// These hold indexes and no text, so that logging one can't leak a value.
pub type Problem =
  | invalid_value(entry: Size)
  | invalid_home
  | repeated_detail(entry: Size, detail: Size)

Problem is Shown {
  fn text(self) -> Text {
    match self {
      :invalid_value(entry) => "entry {entry} isn't a value of its kind"
      :invalid_home => "a home needs one whole country code and an exit code, and only digits"
      :repeated_detail(entry, at) => "detail {at} of entry {entry} has the name of an earlier one"
    }
  }
}

pub const default_max_steps = 100_000

// Returns a label for each of one person's entries. `max_steps` bounds the search for the best
// labels, for each group of entries that collide. The policies are kept whatever it is. With a
// `home`, a phone number with no + is read as it would be dialed there.
pub fn mask(
  entries: [Entry],
  policies: Policies,
  max_steps: Size = default_max_steps,
  home: Home? = none,
) -> Masked fails Problem {
  // Which positions each label shows, and would show with no extras. The claims below hold these to
  // the caller's own arguments.
  spec chosen = choose(read_entries(entries, home), policies, max_steps).masks
  spec standard = standard_masks(read_entries(entries, home), policies)

  claim succeeds == (is_valid_home(home) and every entry in entries { is_valid_entry(entry, home) })
  claim if fails problem {
    if is_valid_home(home) { is_to_blame(problem, entries, home) } else { problem is :invalid_home }
  }

  claim if succeeds {
    result.labels.size == entries.size
      and chosen.size == entries.size
      and every at, entry in entries {
        belongs_to(chosen[at].subject, entry, entries, policies, home)
          and masking.is_safe(chosen[at].subject, chosen[at].shown)
          and values.parse(entry.kind, entry.value, home) is some(spelling)
          and is_label_of(result.labels[at], spelling.layout, chosen[at])
      }
  }

  claim if succeeds {
    has_one_mask_per_value(chosen) and are_widened_from(chosen, standard)
  }

  claim if succeeds {
    every at, entry in entries {
      has_right_details(result.labels[at], entry.kind, entry.details, policies, standard)
    }
  }

  claim if succeeds {
    every tie: Tie { result.ties.has(tie) == is_tie(chosen, result.labels, tie) }
  }

  claim if succeeds {
    every at, entry in entries {
      histories.are_unreadable(
        result.labels[at].unreadable_masks,
        entry.earlier,
        chosen[at].subject.value,
        home,
      )
    }
  }

  // Whatever a mask that can't be read really showed, no label of its value takes that too far.
  claim if succeeds {
    every at, entry in entries { allows_for_unreadable(chosen[at], entries, home) }
  } by {
    unreadable_leaks_nothing(chosen[at], entry, entries, policies, home)
  }

  if home is some(given) and not given.is_valid() { fail :invalid_home }
  label_readings(read_entries(entries, home), policies, max_steps)
}

fn label_readings(readings: [Reading], policies: Policies, max_steps: Size) -> Masked {
  spec chosen = choose(readings, policies, max_steps).masks
  spec standard = standard_masks(readings, policies)

  claim result.labels.size == readings.size
  claim every at, reading in readings { is_label_of(result.labels[at], reading.layout, chosen[at]) }
  claim every at, reading in readings {
    result.labels[at].unreadable_masks == reading.unreadable_masks
  }

  claim every tie: Tie { result.ties.has(tie) == is_tie(chosen, result.labels, tie) }
  claim every at, reading in readings {
    has_right_details(result.labels[at], reading.value.kind, reading.details, policies, standard)
  }

  Choices { masks, selections, is_optimal } = choose(readings, policies, max_steps)
  labels = List.filled_by(masks.size, at => label(readings[at], masks[at], selections[at]))
  Masked { labels, ties: ties_among(masks, labels), is_optimal }
}

fn ties_among(masks: [Mask], labels: [Label]) -> List<Tie> {
  require labels.size == masks.size

  claim every tie: Tie { result.has(tie) == is_tie(masks, labels, tie) }

  shown = labels.map(label => details.folded(label.details))
  var ties = collisions.among(masks)
  ties.retain(tie => not details.differ(shown[tie.first], shown[tie.second]))
  ties
}

// An entry's value, and what its own earlier masks showed.
data Reading {
  value: Value,
  layout: Layout,
  history: History,
  unreadable_masks: List<Size>,
  details: List<Detail>,
}

fn read_entries(entries: [Entry], home: Home?) -> List<Reading> fails Problem {
  claim succeeds == every entry in entries { is_valid_entry(entry, home) }
  claim if fails problem { is_to_blame(problem, entries, home) }
  claim if succeeds {
    result.size == entries.size
      and every at, entry in entries { is_reading_of(result[at], entry, home) }
  }

  var readings = List<Reading>()
  for index, entry in entries { readings.push(read_entry(entry, index, home)) }
  readings
}

fn read_entry(entry: Entry, index: Size, home: Home?) -> Reading fails Problem {
  claim succeeds == is_valid_entry(entry, home)
  claim if fails problem { is_problem_with(problem, entry, index, home) }
  claim if succeeds { is_reading_of(result, entry, home) }

  spelling = values.parse(entry.kind, entry.value, home) else fail :invalid_value(index)

  var history = History {}
  unreadable_masks = history.add_masks(entry.earlier, spelling.value, home)
  if details.first_repeat(entry.details) is some(at) { fail :repeated_detail(index, at) }
  Reading {
    value: spelling.value,
    layout: spelling.layout,
    history,
    unreadable_masks,
    details: entry.details,
  }
}

// Returns one mask for each different value, with no extra characters.
fn standard_masks(readings: [Reading], policies: Policies) -> List<Mask> {
  claim every standard in result { is_faithful(standard.subject, readings, policies) }

  Set.of(readings.map(reading => reading.value))
    .keys()
    .map(value => Mask.standard(subject_of(value, readings, policies)))
}

// A mask and a selection of details for each reading.
data Choices { masks: List<Mask>, selections: List<Selection>, is_optimal: Bool }

// A value that's listed twice has one history and gets one mask, since two masks could together
// show too much.
fn choose(readings: [Reading], policies: Policies, max_steps: Size) -> Choices {
  spec standard = standard_masks(readings, policies)

  claim result.masks.size == readings.size and result.selections.size == readings.size
  claim every at, chosen in result.masks {
    chosen.subject.value == readings[at].value and is_faithful(chosen.subject, readings, policies)
  }

  claim has_one_mask_per_value(result.masks) and are_widened_from(result.masks, standard)
  claim every at, reading in readings {
    details.are_right(
      result.selections[at].shown,
      result.selections[at].withheld,
      reading.details,
      policies.for_details(reading.value.kind),
      standard,
    )
  }

  var masks = standard_masks(readings, policies)
  owners: List<Size> = readings.map(reading => {
    masks.find_where(own => own.subject.value == reading.value) else panic("each value has a mask")
  })

  screened = screen_details(readings, policies, masks)
  (places, is_optimal) = choose_extras(edit masks, owners, screened, max_steps)
  selections = List.filled_by(readings.size, at => screened[at].select(places[at]))
  Choices { masks: owners.map(owner => masks[owner]), selections, is_optimal }
}

fn screen_details(readings: [Reading], policies: Policies, standard: [Mask]) -> List<Screened> {
  claim result.size == readings.size
  claim every at, reading in readings {
    result[at].policy == policies.for_details(reading.value.kind)
      and details.are_right(
        result[at].usable,
        result[at].withheld,
        reading.details,
        result[at].policy,
        standard,
      )
  }

  // Gathering the secrets reads every value, so a call with no details doesn't wait for that.
  hidden =
    Secrets.of(if readings.all(reading => reading.details.is_empty()) { [] } else { standard })
  readings.map(reading => {
    details.screen(reading.details, policies.for_details(reading.value.kind), hidden)
  })
}

// Widens the masks. Returns the places of the extra details that each entry shows, and whether
// that's all optimal. Entries with one mask and the same usable details are searched as one.
fn choose_extras(
  edit masks: List<Mask>,
  owners: [Size],
  screened: [Screened],
  max_steps: Size,
) -> (List<List<Int>>, Bool) {
  claim masks.size == old masks.size
  claim every at, widened in masks { widened.is_widened_from((old masks)[at]) }

  own = List.filled_by(owners.size, at => Caption.new(owners[at], screened[at]))
  distinct = Set.of(own).keys()
  var chosen = copy distinct
  is_optimal = search.widen(edit masks, edit chosen, max_steps)
  places = own.map(caption => chosen[distinct.find(caption) else panic("each is in the set")].shown)
  (places, is_optimal)
}

fn subject_of(value: Value, readings: [Reading], policies: Policies) -> Subject {
  claim result.value == value and is_faithful(result, readings, policies)

  var history = History {}
  for reading in readings {
    if reading.value == value { history.add_all(reading.history) }
  }

  Subject { value, policy: policies.of_kind(value.kind), history }
}

fn label(reading: Reading, chosen: Mask, selection: Selection) -> Label {
  claim is_label_of(result, reading.layout, chosen)
  claim result.unreadable_masks == reading.unreadable_masks

  Label {
    text: reading.layout.fill(chosen.characters()),
    is_overexposed: chosen.subject.is_overexposed(),
    details: selection.shown,
    withheld: selection.withheld,
    unreadable_masks: reading.unreadable_masks,
  }
}

// The subject is the entry's value, with its kind's policy and the history of every entry that has
// that value.
spec fn belongs_to(
  subject: Subject,
  entry: Entry,
  entries: [Entry],
  policies: Policies,
  home: Home?,
) -> Bool {
  has_value(entry, subject.value, home)
    and subject.value.kind == entry.kind
    and has_own_policy(subject, policies)
    and every at: Int {
      subject.history.seen.has(at) == any other in entries {
        has_value(other, subject.value, home)
          and histories.have_shown(other.earlier, subject.value, at, home)
      }
    }
    and every at: Int {
      subject.history.surely_seen.has(at) == any other in entries {
        has_value(other, subject.value, home)
          and histories.have_surely_shown(other.earlier, subject.value, at, home)
      }
    }
}

spec fn has_value(entry: Entry, value: Value, home: Home?) -> Bool {
  values.parse(entry.kind, entry.value, home) is some(spelling) and spelling.value == value
}

spec fn allows_for_unreadable(chosen: Mask, entries: [Entry], home: Home?) -> Bool {
  opaque
  value = chosen.subject.value
  every entry in entries {
    if has_value(entry, value, home)
        and histories.may_have_shown_anything(entry.earlier, value, home) {
      masking.is_safe_after_anything(chosen)
    }
  }
}

proof fn unreadable_leaks_nothing(
  chosen: Mask,
  entry: Entry,
  entries: [Entry],
  policies: Policies,
  home: Home?,
) {
  require belongs_to(chosen.subject, entry, entries, policies, home)

  claim allows_for_unreadable(chosen, entries, home)

  masking.seeing_all_is_the_worst(chosen)
}

spec fn has_own_policy(subject: Subject, policies: Policies) -> Bool {
  rules_used = (subject.policy.head, subject.policy.tail, subject.policy.min_hidden)
  rules_given = match subject.value.kind {
    :card => (policies.card.issuer, policies.card.account, policies.card.min_hidden)
    :phone => (policies.phone.country_code, policies.phone.number, policies.phone.min_hidden)
    :email => (policies.email.name, policies.email.domain, policies.email.min_hidden)
  }

  rules_used == rules_given
}

// The label has the characters that the mask shows, a bullet for each other one, and the layout.
spec fn is_label_of(label: Label, layout: Layout, chosen: Mask) -> Bool {
  subject = chosen.subject
  characters = range_list(0, subject.value.characters.size)
    .map(at => if chosen.shown.has(at) { subject.value.characters[at] } else { "•" })
  label.text.bytes == layouts.interleaved(layout.before, characters) + layout.after.bytes
    and label.is_overexposed == not rules.obeys(subject.policy, subject.value, subject.history.seen)
}

// The label shows and withholds its entry's details as its own kind's policy asks.
spec fn has_right_details(
  label: Label,
  kind: Kind,
  given: [Detail],
  policies: Policies,
  standard: [Mask],
) -> Bool {
  (always, extra) = match kind {
    :card => (policies.card.standard_details, policies.card.extra_details)
    :phone => (policies.phone.standard_details, policies.phone.extra_details)
    :email => (policies.email.standard_details, policies.email.extra_details)
  }

  details.are_right(
    label.details,
    label.withheld,
    given,
    details.Policy { standard: always, extra },
    standard,
  )
}

// Each chosen mask shows all that one of the standard ones does, of the same value.
spec fn are_widened_from(chosen: [Mask], standard: [Mask]) -> Bool {
  every wider in chosen {
    any narrow in standard { wider.is_widened_from(narrow) }
  }
}

// Neither their characters nor their details tell two labels apart.
spec fn is_tie(masks: [Mask], labels: [Label], tie: Tie) -> Bool {
  collisions.is_tie(masks, tie)
    and tie.second < labels.size
    and not details.are_apart(labels[tie.first].details, labels[tie.second].details)
}

// Two different masks of one value could each be safe, and together show too much.
spec fn has_one_mask_per_value(masks: [Mask]) -> Bool {
  every a in masks {
    every b in masks {
      if a.subject.value == b.subject.value { identical(a.shown, b.shown) }
    }
  }
}

spec fn is_valid_home(home: Home?) -> Bool { home?.is_valid() else true }

spec fn is_valid_entry(entry: Entry, home: Home?) -> Bool {
  details.has_distinct_names(entry.details)
    and values.parse(entry.kind, entry.value, home) is not none
}

spec fn is_to_blame(problem: Problem, entries: [Entry], home: Home?) -> Bool {
  any index, entry in entries { is_problem_with(problem, entry, index, home) }
}

spec fn is_problem_with(problem: Problem, entry: Entry, index: Int, home: Home?) -> Bool {
  match problem {
    :invalid_value(named) => named == index and values.parse(entry.kind, entry.value, home) is none
    :invalid_home => false
    :repeated_detail(named, at) => named == index and details.is_repeat(entry.details, at)
  }
}

spec fn is_reading_of(reading: Reading, entry: Entry, home: Home?) -> Bool {
  values.parse(entry.kind, entry.value, home) is some(spelling)
    and reading.value == spelling.value
    and reading.layout == spelling.layout
    and reading.details == entry.details
    and histories.are_unreadable(reading.unreadable_masks, entry.earlier, reading.value, home)
    and every at: Int {
      reading.history.seen.has(at) == histories.have_shown(entry.earlier, reading.value, at, home)
        and reading.history.surely_seen.has(at)
          == histories.have_surely_shown(entry.earlier, reading.value, at, home)
    }
}

// The subject has its kind's policy, and just what was seen of its value under any reading.
spec fn is_faithful(subject: Subject, readings: [Reading], policies: Policies) -> Bool {
  has_own_policy(subject, policies)
    and every at: Int {
      subject.history.seen.has(at) == any reading in readings {
        reading.value == subject.value and reading.history.seen.has(at)
      }
    }
    and every at: Int {
      subject.history.surely_seen.has(at) == any reading in readings {
        reading.value == subject.value and reading.history.surely_seen.has(at)
      }
    }
}
