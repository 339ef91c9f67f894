// The details that an entry has beside its value, such as an expiry or a nickname.

pub data Detail { name: Text, text: Text }

// Returns the index of the first detail that has an earlier one's name.
pub fn first_repeat(given: [Detail]) -> Size? {
  claim (result is none) == has_distinct_names(given)
  claim if result is some(at) { is_repeat(given, at) and has_distinct_names(given[..at]) }

  var names = Set<Text>()
  for at, detail in given {
    if not names.add(detail.name) { return at }
  }

  none
}

pub spec fn has_distinct_names(given: [Detail]) -> Bool {
  every at in 0..given.size { not is_repeat(given, at) }
}

pub spec fn is_repeat(given: [Detail], at: Int) -> Bool {
  0 <= at < given.size and any before in 0..at { given[before].name == given[at].name }
}
