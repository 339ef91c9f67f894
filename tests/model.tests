// A slow, plain model of the rules, for short addresses. It works on the text of labels, as a
// reader would, and calls none of the package's code.

import partialmask { EmailPolicy, Entry, Rule, Span }

// An address or its label, with a star for each bullet.
pub fn plain(label: Str) -> Text { label.replace("•", "*") }

fn offsets(spans: [Span], size: Size) -> List<Int> {
  forward = List<Int>.filled_by(size, at => at)
  spans.flat_map(span => match span {
    :all => copy forward
    :first(count) => forward.filter(at => at < count)
    :last(count) => forward.filter(at => at < count).map(at => size - 1 - at)
    :from_start(skipped) => forward.filter(at => at == skipped)
    :from_end(skipped) => forward.filter(at => at == skipped).map(at => size - 1 - at)
  })
}

fn indexes(value: Str, in_name: [Span], in_domain: [Span]) -> List<Int> {
  split = value.find_or_end('@')
  offsets(in_name, split) + offsets(in_domain, value.size - split - 1).map(at => split + 1 + at)
}

pub fn permitted(policy: EmailPolicy, value: Str) -> List<Int> {
  indexes(
    value,
    policy.name.standard + policy.name.extra,
    policy.domain.standard + policy.domain.extra,
  )
}

pub fn obeys(policy: EmailPolicy, label: Str) -> Bool {
  allowed = permitted(policy, label)
  for at, byte in label.bytes {
    if byte is not '*' | '@' and not allowed.has(at) { return false }
  }

  parts = label.split('@').list()
  parts[0].count("*") >= min(policy.name.min_hidden, parts[0].size)
    and parts[1].count("*") >= min(policy.domain.min_hidden, parts[1].size)
    and label.count("*") >= min(policy.min_hidden, label.size - 1)
}

pub fn with_byte(label: Str, at: Int, byte: u8) -> Text {
  "{label[..at]}{Char(byte)}{label[at + 1..]}"
}

fn together(a: Str, b: Str) -> Text {
  var both = ""
  for at, byte in a.bytes {
    both.push(if byte == '*' { b[at] } else { byte })
  }

  both
}

pub fn blank(value: Str) -> Text {
  value.split('@').map(part => "*".repeat(part.size)).join("@")
}

// All that the earlier masks have shown of a value.
pub fn history(entries: [Entry], value: Str) -> Text {
  var seen = blank(value)
  for entry in entries.filter(entry => entry.value == value) {
    for label in entry.earlier { seen = together(seen, plain(label)) }
  }

  seen
}

pub fn newly_shown(seen: Str, label: Str) -> Int {
  seen.count("*") - together(seen, label).count("*")
}

pub fn is_safe(policy: EmailPolicy, seen: Str, label: Str) -> Bool {
  obeys(policy, label) and (newly_shown(seen, label) == 0 or obeys(policy, together(seen, label)))
}

pub fn standard(policy: EmailPolicy, seen: Str, value: Str) -> Text {
  var label = blank(value)
  for (in_name, in_domain) in [
    (policy.name.standard, List<Span>()),
    (List<Span>(), policy.domain.standard),
  ] {
    for at in indexes(value, in_name, in_domain).sorted_by(at => seen[at] == '*') {
      wider = with_byte(label, at, value[at])
      if is_safe(policy, seen, wider) { label = wider }
    }
  }

  label
}

// Every safe label that shows at least the standard mask. An overexposed value gets no more.
pub fn choices(policy: EmailPolicy, seen: Str, value: Str) -> List<Text> {
  var labels: List<Text> = [standard(policy, seen, value)]
  if not obeys(policy, seen) { return labels }

  for at, byte in value.bytes {
    if labels[0][at] != '*' { continue }
    labels += labels
      .map(label => with_byte(label, at, byte))
      .filter(label => is_safe(policy, seen, label))
  }

  labels
}

pub fn are_apart(a: Str, b: Str) -> Bool {
  ours = a.split('@').list()
  theirs = b.split('@').list()
  parts_differ(ours[0], theirs[0]) or parts_differ(ours[1], theirs[1])
}

fn parts_differ(a: [u8], b: [u8]) -> Bool {
  if a.size != b.size {
    return starts_differ(a, b) or starts_differ(a.reversed(), b.reversed())
  }

  for at, byte in a {
    if byte != '*' and b[at] != '*' and byte != b[at] { return true }
  }

  false
}

fn starts_differ(a: [u8], b: [u8]) -> Bool {
  if a.first() == '*' or b.first() == '*' { return false }
  a.first() != b.first() or starts_differ(a[1..], b[1..])
}

pub fn ties(labels: [Text]) -> List<(Int, Int)> {
  var pairs = List<(Int, Int)>()
  for first, label in labels {
    for second in first + 1..labels.size {
      if not are_apart(label, labels[second]) { pairs.push((first, second)) }
    }
  }

  pairs
}
