// A slow, plain model of the rules, for short values. It works on the text of labels, as a reader
// would, and calls none of the package's code.
//
// Here a value or a label of any kind is its two parts around an @, with a star for each bullet. So
// the phone number "+44 •••-34" is "44@***34".

import partialmask { Detail, Entry, Kind, Rule, Span }

pub data Policy {
  head: Rule,
  tail: Rule,
  min_hidden: Size,
  standard_details: List<Text> = [],
  extra_details: List<Text> = [],
}

// Reads a label into the model's form.
pub fn plain(kind: Kind, label: Str) -> Text {
  text = label.replace("•", "*")
  match kind {
    :card => "{unpunctuated(text)[..6]}@{unpunctuated(text)[6..]}"
    :phone => {
      international = text.strip_prefix("+") else return "@{unpunctuated(text)}"
      end = international.skip(0, digits_and_stars)
      "{international[..end]}@{unpunctuated(international[end..])}"
    }
    :email => text
  }
}

const digits_and_stars = ascii_set("0123456789*")

fn unpunctuated(number: Str) -> Text { number.replace(" ", "").replace("-", "") }

fn offsets(spans: [Span], size: Size) -> List<Int> {
  forward = List<Int>.filled_by(size, at => at)
  spans.flat_map(span => match span {
    :all => copy forward
    :first(count) => forward.filter(at => at < count)
    :last(count) => forward.filter(at => at < count).map(at => size - 1 - at)
    :from_start(skipped) => forward.filter(at => at == skipped)
    :from_end(skipped) => forward.filter(at => at == skipped).map(at => size - 1 - at)
  })
}

fn indexes(value: Str, in_head: [Span], in_tail: [Span]) -> List<Int> {
  split = value.find_or_end('@')
  offsets(in_head, split) + offsets(in_tail, value.size - split - 1).map(at => split + 1 + at)
}

pub fn permitted(policy: Policy, value: Str) -> List<Int> {
  indexes(value, policy.head.standard + policy.head.extra, policy.tail.standard + policy.tail.extra)
}

pub fn obeys(policy: Policy, label: Str) -> Bool {
  allowed = permitted(policy, label)
  for at, byte in label.bytes {
    if byte is not '*' | '@' and not allowed.has(at) { return false }
  }

  parts = label.split('@').list()
  parts[0].count("*") >= min(policy.head.min_hidden, parts[0].size)
    and parts[1].count("*") >= min(policy.tail.min_hidden, parts[1].size)
    and label.count("*") >= min(policy.min_hidden, label.size - 1)
}

pub fn with_byte(label: Str, at: Int, byte: u8) -> Text {
  "{label[..at]}{Char(byte)}{label[at + 1..]}"
}

fn together(a: Str, b: Str) -> Text {
  var both = ""
  for at, byte in a.bytes {
    both.push(if byte == '*' { b[at] } else { byte })
  }

  both
}

pub fn blank(value: Str) -> Text {
  value.split('@').map(part => "*".repeat(part.size)).join("@")
}

// In this form, every mask that can be read has an @, and none of the others that are drawn does.
pub fn can_be_read(label: Str) -> Bool { label.has('@') }

pub fn unreadable_masks(entry: Entry) -> List<Size> {
  List<Size>
    .filled_by(entry.earlier.size, at => at)
    .filter(at => not can_be_read(entry.earlier[at]))
}

// What the earlier masks surely showed of a value, and all that they may have.
pub data History { sure: Text, possible: Text }

pub fn history(entries: [Entry], kind: Kind, value: Str) -> History {
  var sure = blank(value), is_in_doubt = false
  for entry in entries.filter(entry => entry.kind == kind and entry.value == value) {
    for label in entry.earlier {
      if can_be_read(label) {
        sure = together(sure, label)
      } else if not label.is_blank() {
        is_in_doubt = true
      }
    }
  }

  History { sure, possible: if is_in_doubt { value } else { sure } }
}

pub fn newly_shown(seen: Str, label: Str) -> Int {
  seen.count("*") - together(seen, label).count("*")
}

pub fn is_safe(policy: Policy, seen: History, label: Str) -> Bool {
  obeys(policy, label)
    and (newly_shown(seen.sure, label) == 0 or obeys(policy, together(seen.possible, label)))
}

pub fn standard(policy: Policy, seen: History, value: Str) -> Text {
  var label = blank(value)
  for (in_head, in_tail) in [
    (policy.head.standard, List<Span>()),
    (List<Span>(), policy.tail.standard),
  ] {
    for at in indexes(value, in_head, in_tail).sorted_by(at => seen.sure[at] == '*') {
      wider = with_byte(label, at, value[at])
      if is_safe(policy, seen, wider) { label = wider }
    }
  }

  label
}

// Every safe label that shows at least the standard mask. An overexposed value gets no more.
pub fn choices(policy: Policy, seen: History, value: Str) -> List<Text> {
  var labels: List<Text> = [standard(policy, seen, value)]
  if not obeys(policy, seen.possible) { return labels }

  for at, byte in value.bytes {
    if labels[0][at] != '*' { continue }
    labels += labels
      .map(label => with_byte(label, at, byte))
      .filter(label => is_safe(policy, seen, label))
  }

  labels
}

// For labels of one kind.
pub fn are_apart(a: Str, b: Str) -> Bool {
  ours = a.split('@').list()
  theirs = b.split('@').list()
  parts_differ(ours[0], [ours[0]], theirs[0], [theirs[0]])
    or parts_differ(ours[1], beginnings(a), theirs[1], beginnings(b))
}

pub fn any_are_apart(ours: [Text], theirs: [Text]) -> Bool {
  ours.any(a => theirs.any(b => are_apart(a, b)))
}

// A label's second part, and for a number with no plus, what follows the code that it may begin
// with. The cases draw those numbers from 1, 4 and 7, and a code that begins with a 4 has two
// digits.
fn beginnings(label: Str) -> List<Text> {
  number = label.strip_prefix("@") else return [label.split('@').list()[1]]
  code = number.first_bytes(if number[0] == '4' { 2 } else { 1 })
  if code.has('*') or code == number { ["*"] } else { [number, number[code.size..]] }
}

fn parts_differ(a: [u8], a_fronts: [Text], b: [u8], b_fronts: [Text]) -> Bool {
  if a.is_empty() or b.is_empty() { return false }  // A missing country code tells nothing.
  if a.size != b.size {
    return a_fronts.all(ours => b_fronts.all(theirs => starts_differ(ours, theirs)))
      or starts_differ(a.reversed(), b.reversed())
  }

  for at, byte in a {
    if byte != '*' and b[at] != '*' and byte != b[at] { return true }
  }

  false
}

fn starts_differ(a: [u8], b: [u8]) -> Bool {
  if a == b or a.first() == '*' or b.first() == '*' { return false }
  a.first() != b.first() or starts_differ(a[1..], b[1..])
}

// The pairs that neither their labels nor the details that they show tell apart.
pub fn ties(entries: [Entry], labels: [Text], shown: [List<Detail>]) -> List<(Int, Int)> {
  var pairs = List<(Int, Int)>()
  for first, label in labels {
    for second in first + 1..labels.size {
      if entries[first].kind != entries[second].kind { continue }
      if are_apart(label, labels[second]) or details_differ(shown[first], shown[second]) {
        continue
      }

      pairs.push((first, second))
    }
  }

  pairs
}

fn details_differ(ours: [Detail], theirs: [Detail]) -> Bool {
  ours.any(a => theirs.any(b => a.name == b.name and a.text.lower_ascii() != b.text.lower_ascii()))
}

// An entry's details that are listed and not empty, trimmed and in the policy's order.
pub fn listed(policy: Policy, entry: Entry) -> List<Detail> {
  var found = List<Detail>()
  for name in policy.standard_details + policy.extra_details {
    for detail in entry.details {
      if detail.name != name or detail.text.is_blank() { continue }
      found.push_unique(Detail { name, text: detail.text.trim() })
    }
  }

  found
}

// Whether a text has to be withheld for a value whose standard mask is `label`.
pub fn gives_away(text: Str, kind: Kind, value: Str, label: Str) -> Bool {
  lower = text.lower_ascii()
  words = lower.split_in(punctuation).list()
  characters = value.replace("@", "")
  for start in 0..=characters.size - 4 {
    run = characters[start..start + 4]
    if words.join("").contains(run) and label.replace("@", "")[start..start + 4].has('*') {
      return true
    }
  }

  kind is :email and words.has(value.cut('@').0) and label.cut('@').0.has('*')
}

const punctuation = ascii_set(" -@")
