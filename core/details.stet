// The details that an entry has beside its value, such as an expiry or a nickname.

import unicode
import ./masking { Mask }
import ./secrets { Secrets }
import ./texts

pub data Detail { name: Text, text: Text }

// The names of the details that always show, and of those that may, best first.
pub data Policy { standard: List<Text>, extra: List<Text> }

// A name that's in both lists is standard.
pub fn Policy.extra_place(self, name: Text) -> Size? {
  if @standard.has(name) { none } else { @extra.find(name) }
}

// An entry's listed details, in the policy's order: those that may show, and the names of the rest.
pub data Screened { policy: Policy, usable: List<Detail>, withheld: List<Text> }

pub fn screen(given: [Detail], policy: Policy, hidden: Secrets) -> Screened {
  claim result.policy == policy
  claim every detail: Detail {
    result.usable.has(detail)
      == (is_offered(given, policy, detail) and not hidden.occur_in(detail.text))
  }

  claim every name: Text {
    result.withheld.has(name) == any detail: Detail {
      detail.name == name and is_offered(given, policy, detail) and hidden.occur_in(detail.text)
    }
  }

  offered = offered_among(given, policy)
  Screened {
    policy,
    usable: offered.filter(detail => not hidden.are_in(detail.text)),
    withheld: offered.filter(detail => hidden.are_in(detail.text)).map(detail => detail.name),
  }
}

// The details that a label shows, and the names of those that it withholds.
pub data Selection { shown: List<Detail>, withheld: List<Text> }

// Shows the standard details, and the extra ones that have these places.
pub fn Screened.select(self, places: [Int]) -> Selection {
  claim result.withheld == @withheld
  claim every detail in result.shown { @usable.has(detail) }
  claim every detail in @usable {
    if @policy.standard.has(detail.name) { result.shown.has(detail) }
  }

  shown = @usable.filter(detail => {
    place = @policy.extra_place(detail.name) else return true
    places.has(place)
  })

  Selection { shown, withheld: @withheld }
}

// Returns the details that the policy lists and that aren't missing, tidied and in its order.
fn offered_among(given: [Detail], policy: Policy) -> List<Detail> {
  claim every detail: Detail { result.has(detail) == is_offered(given, policy, detail) }

  names = policy.standard + policy.extra
  given
    .filter(detail => names.has(detail.name))
    .map(detail => Detail { name: detail.name, text: as_shown(detail.text) })
    .filter(detail => not detail.text.is_empty())
    .sorted_by(detail => names.find(detail.name) else panic("only listed names were kept"))
}

// Tidies a detail's text, which leaves its words with one plain space between them.
fn as_shown(text: Str) -> Text {
  unicode
    .split_where(text, c => c.is_space() or unicode.category(c) is :control)
    .map(word => word_as_shown(word))
    .filter(word => not word.is_empty())
    .join(" ")
}

// Drops a word's invisible characters, apart from those that shape what's before them.
fn word_as_shown(word: Str) -> Text {
  var shown = ""
  for c in word.chars {
    is_shaping = c is '\u{200c}' | '\u{200d}' | '\u{fe0f}' and not shown.is_empty()
    if is_shaping or not unicode.is_default_ignorable(c) { shown.push_char(c) }
  }

  shown
}

// The detail is one of those that were given, once it's tidied, and is neither missing nor ignored.
pub spec fn is_offered(given: [Detail], policy: Policy, detail: Detail) -> Bool {
  (policy.standard.has(detail.name) or policy.extra.has(detail.name))
    and detail.text != ""
    and any own in given {
      own.name == detail.name and as_shown(own.text) == detail.text
    }
}

// Just the offered details that give something away are withheld. None of those is shown, and every
// other standard one is. `masks` has the standard mask of each value in the call.
pub spec fn are_right(
  shown: [Detail],
  withheld: [Text],
  given: [Detail],
  policy: Policy,
  masks: [Mask],
) -> Bool {
  (every detail in shown {
    is_offered(given, policy, detail) and not secrets.gives_away(detail.text, masks)
  })
    and (every detail: Detail {
      if is_offered(given, policy, detail) and policy.standard.has(detail.name) {
        shown.has(detail) or secrets.gives_away(detail.text, masks)
      }
    })
    and every name: Text {
      withheld.has(name) == any detail: Detail {
        detail.name == name
          and is_offered(given, policy, detail)
          and secrets.gives_away(detail.text, masks)
      }
    }
}

// Returns the details in the form that they're compared in.
pub fn folded(shown: [Detail]) -> List<Detail> {
  shown.map(detail => Detail { name: detail.name, text: texts.lowercase(texts.tidy(detail.text)) })
}

// Whether two labels' folded details tell them apart.
pub fn differ(a: [Detail], b: [Detail]) -> Bool {
  a.any(one => b.any(other => one.name == other.name and one.text != other.text))
}

// The rule for telling labels apart by the details that they show.
pub spec fn are_apart(a: [Detail], b: [Detail]) -> Bool {
  any one in a {
    any other in b {
      one.name == other.name
        and texts.lowercase(texts.tidy(one.text)) != texts.lowercase(texts.tidy(other.text))
    }
  }
}

// Returns the index of the first detail that has an earlier one's name.
pub fn first_repeat(given: [Detail]) -> Size? {
  claim (result is none) == has_distinct_names(given)
  claim if result is some(at) { is_repeat(given, at) and has_distinct_names(given[..at]) }

  var names = Set<Text>()
  for at, detail in given {
    invariant every name: Text {
      names.has(name) == any before in 0..at { given[before].name == name }
    }

    if not names.add(detail.name) { return at }
  }

  none
}

pub spec fn has_distinct_names(given: [Detail]) -> Bool {
  every at in 0..given.size { not is_repeat(given, at) }
}

pub spec fn is_repeat(given: [Detail], at: Int) -> Bool {
  0 <= at < given.size and any before in 0..at { given[before].name == given[at].name }
}
