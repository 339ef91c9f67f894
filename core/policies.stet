// Says which sets of a value's positions may be shown.

import ./values { Part, Value }

// Some positions in a part. Punctuation isn't counted, and `from_start(0)` and `from_end(0)` are
// the first and last characters. A span has only those positions that the part is long enough for.
pub type Span = all | first(Size) | last(Size) | from_start(Size) | from_end(Size)

// What one part may show. A position that's in neither list is forbidden.
pub data Rule {
  standard: List<Span> = [],  // Shown by the standard mask.
  extra: List<Span> = [],     // Shown only to tell entries apart.
  min_hidden: Size = 0,       // A part with no more characters than this stays wholly hidden.
}

// This `min_hidden` counts both parts together.
pub data Policy { head: Rule, tail: Rule, min_hidden: Size }

pub fn Policy.rule(self, part: Part) -> read Rule {
  match part {
    :head => @head
    :tail => @tail
  }
}

// Returns the positions that the spans name, in their order, with `last` running backward.
pub fn positions(spans: [Span], value: Value, part: Part) -> List<Int> {
  start = value.start(part)
  size = value.end(part) - start

  var found = Set<Int>()
  for span in spans {
    for step in 0..size {
      offset = if span is :last(_) { size - 1 - step } else { step }
      if span.has(offset, size) { found.add(start + offset) }
    }
  }

  found.keys()
}

fn Span.has(self, offset: Int, size: Int) -> Bool {
  require 0 <= offset < size

  match self {
    :all => true
    :first(count) => offset < count
    :last(count) => offset >= size - count
    :from_start(skipped) => offset == skipped
    :from_end(skipped) => offset == size - 1 - skipped
  }
}

pub fn Policy.allows(self, value: Value, shown: Set<Int>) -> Bool {
  claim result == obeys(self, value, shown)

  shown.all(at => @permits(value, at))
    and hides_enough(shown, 0, value.head_size, @head.min_hidden)
    and hides_enough(shown, value.head_size, value.size(), @tail.min_hidden)
    and hides_enough(shown, 0, value.size(), @min_hidden)
}

pub fn Policy.permits(self, value: Value, at: Int) -> Bool {
  claim result == is_permitted(self, value, at)

  if not (0 <= at < value.size()) { return false }
  part: Part = if at < value.head_size { :head } else { :tail }
  offset = at - value.start(part)
  size = value.end(part) - value.start(part)
  @rule(part).standard.any(span => span.has(offset, size))
    or @rule(part).extra.any(span => span.has(offset, size))
}

fn hides_enough(shown: Set<Int>, start: Size, end: Size, min_hidden: Size) -> Bool {
  claim result == leave_hidden(shown, shown, start, end, min_hidden)

  var hidden = 0
  for at in start..end {
    if hidden >= min_hidden { return true }
    if not shown.has(at) { hidden += 1 }
  }

  hidden >= min(min_hidden, end - start)
}

// What a policy means. The claims use these definitions, which call none of the code above.
pub spec fn obeys(policy: Policy, value: Value, shown: Set<Int>) -> Bool {
  obey_together(policy, value, shown, shown)
}

pub spec fn obey_together(policy: Policy, value: Value, a: Set<Int>, b: Set<Int>) -> Bool {
  size = value.characters.size
  (every at in a { is_permitted(policy, value, at) })
    and (every at in b { is_permitted(policy, value, at) })
    and leave_hidden(a, b, 0, value.head_size, policy.head.min_hidden)
    and leave_hidden(a, b, value.head_size, size, policy.tail.min_hidden)
    and leave_hidden(a, b, 0, size, policy.min_hidden)
}

pub spec fn is_permitted(policy: Policy, value: Value, at: Int) -> Bool {
  rule_names(policy.head, at, value.head_size - 1 - at)
    or rule_names(policy.tail, at - value.head_size, value.characters.size - 1 - at)
}

// Whether a rule names the character that has this many others before and after it in its part.
spec fn rule_names(rule: Rule, before: Int, after: Int) -> Bool {
  before >= 0
    and after >= 0
    and ((any span in rule.standard { span_names(span, before, after) })
      or (any span in rule.extra { span_names(span, before, after) }))
}

spec fn span_names(span: Span, before: Int, after: Int) -> Bool {
  match span {
    :all => true
    :first(count) => before < count
    :last(count) => after < count
    :from_start(skipped) => before == skipped
    :from_end(skipped) => after == skipped
  }
}

spec fn leave_hidden(a: Set<Int>, b: Set<Int>, start: Int, end: Int, wanted: Int) -> Bool {
  hidden_count(a, b, start, end) >= min(wanted, end - start)
}

spec fn hidden_count(a: Set<Int>, b: Set<Int>, start: Int, end: Int) -> Int {
  range_list(start, end).count(at => not a.has(at) and not b.has(at))
}

// Whether a and b together show nothing that c and d don't.
pub spec fn show_no_more(a: Set<Int>, b: Set<Int>, c: Set<Int>, d: Set<Int>) -> Bool {
  (every at in a { c.has(at) or d.has(at) }) and (every at in b { c.has(at) or d.has(at) })
}

pub proof fn less_obeys(
  policy: Policy,
  value: Value,
  a: Set<Int>,
  b: Set<Int>,
  c: Set<Int>,
  d: Set<Int>,
) {
  require show_no_more(a, b, c, d)

  claim if obey_together(policy, value, c, d) { obey_together(policy, value, a, b) }

  // One step for each part's count.
  less_hides_more(a, b, c, d, 0, value.head_size)
  less_hides_more(a, b, c, d, value.head_size, value.characters.size)

  // And one for the whole value's.
  less_hides_more(a, b, c, d, 0, value.characters.size)
}

proof fn less_hides_more(a: Set<Int>, b: Set<Int>, c: Set<Int>, d: Set<Int>, start: Int, end: Int) {
  require show_no_more(a, b, c, d)
  decreases end - start

  claim hidden_count(a, b, start, end) >= hidden_count(c, d, start, end)

  if start < end { less_hides_more(a, b, c, d, start, end - 1) }
}
