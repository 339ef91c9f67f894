// The terms that the claims of `mask` and its stages are written in. Some look like copies of the
// code, and have to stay apart from it, or one slip would change both.

part of partialmask

spec fn is_valid_home(home: Home?) -> Bool { home?.is_valid() else true }

spec fn is_valid_entry(entry: Entry, home: Home?) -> Bool {
  details.has_distinct_names(entry.details)
    and values.parse(entry.kind, entry.value, home) is not none
}

spec fn is_to_blame(problem: Problem, entries: [Entry], home: Home?) -> Bool {
  any index, entry in entries { is_problem_with(problem, entry, index, home) }
}

spec fn is_problem_with(problem: Problem, entry: Entry, index: Int, home: Home?) -> Bool {
  match problem {
    :invalid_value(named) => named == index and values.parse(entry.kind, entry.value, home) is none
    :invalid_home => false
    :repeated_detail(named, at) => named == index and details.is_repeat(entry.details, at)
  }
}

spec fn is_reading_of(reading: Reading, entry: Entry, home: Home?) -> Bool {
  values.parse(entry.kind, entry.value, home) is some(spelling)
    and reading.value == spelling.value
    and reading.layout == spelling.layout
    and reading.details == entry.details
    and histories.are_unreadable(reading.unreadable_masks, entry.earlier, reading.value, home)
    and every at: Int {
      reading.history.seen.has(at) == histories.have_shown(entry.earlier, reading.value, at, home)
        and reading.history.surely_seen.has(at)
          == histories.have_surely_shown(entry.earlier, reading.value, at, home)
    }
}

// The subject is the entry's value, with its kind's policy and the history of every entry that has
// that value.
spec fn belongs_to(
  subject: Subject,
  entry: Entry,
  entries: [Entry],
  policies: Policies,
  home: Home?,
) -> Bool {
  has_value(entry, subject.value, home)
    and subject.value.kind == entry.kind
    and has_own_policy(subject, policies)
    and every at: Int {
      subject.history.seen.has(at) == any other in entries {
        has_value(other, subject.value, home)
          and histories.have_shown(other.earlier, subject.value, at, home)
      }
    }
    and every at: Int {
      subject.history.surely_seen.has(at) == any other in entries {
        has_value(other, subject.value, home)
          and histories.have_surely_shown(other.earlier, subject.value, at, home)
      }
    }
}

// The subject has its kind's policy, and just what was seen of its value under any reading.
spec fn is_faithful(subject: Subject, readings: [Reading], policies: Policies) -> Bool {
  has_own_policy(subject, policies)
    and every at: Int {
      subject.history.seen.has(at) == any reading in readings {
        reading.value == subject.value and reading.history.seen.has(at)
      }
    }
    and every at: Int {
      subject.history.surely_seen.has(at) == any reading in readings {
        reading.value == subject.value and reading.history.surely_seen.has(at)
      }
    }
}

spec fn has_value(entry: Entry, value: Value, home: Home?) -> Bool {
  values.parse(entry.kind, entry.value, home) is some(spelling) and spelling.value == value
}

spec fn has_own_policy(subject: Subject, policies: Policies) -> Bool {
  rules_used = (subject.policy.head, subject.policy.tail, subject.policy.min_hidden)
  rules_given = match subject.value.kind {
    :card => (policies.card.issuer, policies.card.account, policies.card.min_hidden)
    :phone => (policies.phone.country_code, policies.phone.number, policies.phone.min_hidden)
    :email => (policies.email.name, policies.email.domain, policies.email.min_hidden)
  }

  rules_used == rules_given
}

// Two different masks of one value could each be safe, and together show too much.
spec fn has_one_mask_per_value(masks: [Mask]) -> Bool {
  every a in masks {
    every b in masks {
      if a.subject.value == b.subject.value { identical(a.shown, b.shown) }
    }
  }
}

// Each chosen mask shows all that one of the standard ones does, of the same value.
spec fn are_widened_from(chosen: [Mask], standard: [Mask]) -> Bool {
  every wider in chosen {
    any narrow in standard { wider.is_widened_from(narrow) }
  }
}

spec fn allows_for_unreadable(chosen: Mask, entries: [Entry], home: Home?) -> Bool {
  opaque
  value = chosen.subject.value
  every entry in entries {
    if has_value(entry, value, home)
        and histories.may_have_shown_anything(entry.earlier, value, home) {
      masking.is_safe_after_anything(chosen)
    }
  }
}

proof fn unreadable_leaks_nothing(
  chosen: Mask,
  entry: Entry,
  entries: [Entry],
  policies: Policies,
  home: Home?,
) {
  require belongs_to(chosen.subject, entry, entries, policies, home)

  claim allows_for_unreadable(chosen, entries, home)

  masking.seeing_all_is_the_worst(chosen)
}

// The label has the characters that the mask shows, a bullet for each other one, and the layout.
spec fn is_label_of(label: Label, layout: Layout, chosen: Mask) -> Bool {
  subject = chosen.subject
  characters = range_list(0, subject.value.characters.size)
    .map(at => if chosen.shown.has(at) { subject.value.characters[at] } else { "•" })
  label.text.bytes == layouts.interleaved(layout.before, characters) + layout.after.bytes
    and label.is_overexposed == not rules.obeys(subject.policy, subject.value, subject.history.seen)
}

// The label shows and withholds its entry's details as its own kind's policy asks.
spec fn has_right_details(
  label: Label,
  kind: Kind,
  given: [Detail],
  policies: Policies,
  standard: [Mask],
) -> Bool {
  (always, extra) = match kind {
    :card => (policies.card.standard_details, policies.card.extra_details)
    :phone => (policies.phone.standard_details, policies.phone.extra_details)
    :email => (policies.email.standard_details, policies.email.extra_details)
  }

  details.are_right(
    label.details,
    label.withheld,
    given,
    details.Policy { standard: always, extra },
    standard,
  )
}

// Neither their characters nor their details tell two labels apart.
spec fn is_tie(masks: [Mask], labels: [Label], tie: Tie) -> Bool {
  collisions.is_tie(masks, tie)
    and tie.second < labels.size
    and not details.are_apart(labels[tie.first].details, labels[tie.second].details)
}
