// The details that an entry has beside its value, such as an expiry or a nickname.

import ./secrets { Secrets }
import ./values

pub data Detail { name: Text, text: Text }

// The names of the details that always show, and of those that may, best first.
pub data Policy { standard: List<Text>, extra: List<Text> }

// A name that's in both lists is standard.
pub fn Policy.extra_place(self, name: Text) -> Size? {
  if @standard.has(name) { none } else { @extra.find(name) }
}

// An entry's listed details, in the policy's order: those that may show, and the names of the rest.
pub data Screened { usable: List<Detail>, withheld: List<Text> }

pub fn screen(given: [Detail], policy: Policy, secrets: Secrets) -> Screened {
  var screened = Screened { usable: [], withheld: [] }
  for detail in listed(given, policy) {
    if secrets.are_in(detail.text) {
      screened.withheld.push(detail.name)
    } else {
      screened.usable.push(detail)
    }
  }

  screened
}

// Leaves out the extra details that don't have one of these places.
pub fn Screened.narrowed(self, policy: Policy, places: [Int]) -> Screened {
  usable = @usable.filter(detail => {
    place = policy.extra_place(detail.name) else return true
    places.has(place)
  })

  Screened { usable, withheld: @withheld }
}

// Returns the details that the policy lists and that aren't missing, tidied and in its order.
fn listed(given: [Detail], policy: Policy) -> List<Detail> {
  Set.of(policy.standard + policy.extra).keys().filter_map(name => {
    text = values.tidy((try given.first_where(detail => detail.name == name)).text)
    if text.is_empty() { none } else { Detail { name, text } }
  })
}

// Returns the details in the form that they're compared in.
pub fn folded(shown: [Detail]) -> List<Detail> {
  shown.map(detail => Detail { name: detail.name, text: values.lowercase(detail.text) })
}

// Whether two labels' folded details tell them apart.
pub fn differ(a: [Detail], b: [Detail]) -> Bool {
  a.any(one => b.any(other => one.name == other.name and one.text != other.text))
}

// The rule for telling labels apart by the details that they show.
pub spec fn tell_apart(a: [Detail], b: [Detail]) -> Bool {
  any one in a {
    any other in b {
      one.name == other.name and values.lowercase(one.text) != values.lowercase(other.text)
    }
  }
}

// Returns the index of the first detail that has an earlier one's name.
pub fn first_repeat(given: [Detail]) -> Size? {
  claim (result is none) == has_distinct_names(given)
  claim if result is some(at) { is_repeat(given, at) and has_distinct_names(given[..at]) }

  var names = Set<Text>()
  for at, detail in given {
    if not names.add(detail.name) { return at }
  }

  none
}

pub spec fn has_distinct_names(given: [Detail]) -> Bool {
  every at in 0..given.size { not is_repeat(given, at) }
}

pub spec fn is_repeat(given: [Detail], at: Int) -> Bool {
  0 <= at < given.size and any before in 0..at { given[before].name == given[at].name }
}
