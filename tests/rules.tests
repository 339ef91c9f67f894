// Checks each rule in NOTES.md against the model, on small lists that collide often.

import partialmask { EmailPolicy, Entry, Masked, Policies, Rule, Span, common_policies }
import random { Rng }
import ./model

const case_count = 1500

data Case { policy: EmailPolicy, entries: List<Entry>, max_steps: Size }

fn draw_case(seed: Int, max_entries: Size) -> Case {
  var rng = random.new(seed)
  policy = EmailPolicy {
    name: draw_rule(edit rng),
    domain: draw_rule(edit rng),
    min_hidden: rng.below(4),
  }

  var entries = List<Entry>()
  for _ in 0..2 + rng.below(max_entries - 1) {
    value = "{draw_word(edit rng, 3)}@{draw_word(edit rng, 1)}"
    earlier = List.filled_by(rng.below(3), _ => draw_mask(edit rng, value))
    entries.push(Entry { kind: :email, value, earlier })
  }

  Case { policy, entries, max_steps: if rng.below(2) == 0 { rng.below(30) } else { 100_000 } }
}

fn draw_rule(edit rng: Rng) -> Rule {
  standard = List.filled_by(rng.below(2), _ => draw_span(edit rng))
  extra = List.filled_by(rng.below(4), _ => draw_span(edit rng))
  Rule { standard, extra, min_hidden: rng.below(3) }
}

fn draw_span(edit rng: Rng) -> Span {
  count = rng.below(4)
  spans: List<Span> = [:all, :first(count), :last(count), :from_start(count), :from_end(count)]
  spans[rng.below(spans.size)]
}

// One word in four is a letter longer.
fn draw_word(edit rng: Rng, size: Size) -> Text {
  var word = ""
  for _ in 0..size + rng.below(4) / 3 { word.push("aaabbc"[rng.below(6)]) }
  word
}

fn draw_mask(edit rng: Rng, value: Str) -> Text {
  var label = model.blank(value)
  for at, byte in value.bytes {
    if rng.below(6) == 0 { label = model.with_byte(label, at, byte) }
  }

  label
}

fn Case.run(self) -> Masked {
  partialmask.mask(@entries, Policies { ..common_policies, email: @policy }, @max_steps)
}

fn labels_of(masked: Masked) -> List<Text> { masked.labels.map(label => model.plain(label.text)) }

fn Case.seen(self, entry: Int) -> Text { model.history(@entries, @entries[entry].value) }

fn Case.choices(self, entry: Int) -> List<Text> {
  model.choices(@policy, @seen(entry), @entries[entry].value)
}

test "each label is safe and has its standard mask, and the ties are exact" {
  case = draw_case(each(0..case_count), 8)
  masked = case.run()
  labels = labels_of(masked)
  expect labels.size == case.entries.size
  expect masked.ties.map(tie => (Int(tie.first), Int(tie.second))) == model.ties(labels)
  for at, label in labels {
    expect case.choices(at).has(label)
    expect masked.labels[at].is_overexposed == not model.obeys(case.policy, case.seen(at))
    for other, entry in case.entries {
      if entry.value == case.entries[at].value { expect labels[other] == label }
    }
  }
}

test "hiding any extra character would make a tie" {
  case = draw_case(each(0..case_count), 8)
  labels = labels_of(case.run())
  for index, label in labels {
    standard = model.standard(case.policy, case.seen(index), case.entries[index].value)
    for at, byte in label.bytes {
      if byte == standard[at] { continue }
      less = model.with_byte(label, at, '*')
      expect labels.any(other => model.are_apart(label, other) and not model.are_apart(less, other))
    }
  }
}

test "showing more can't break a tie that's reported" {
  case = draw_case(each(0..case_count), 8)
  labels = labels_of(case.run())
  wider = List.filled_by(labels.size, at => {
    case.choices(at).filter(choice => model.newly_shown(choice, labels[at]) == 0)
  })

  for (first, second) in model.ties(labels) {
    expect not wider[first].any(a => wider[second].any(b => model.are_apart(a, b)))
  }
}

// Ties, then characters that are new, then characters in all.
fn Case.cost(self, labels: [Text]) -> (Int, Int, Int) {
  var newly_shown = 0
  for at, label in labels { newly_shown += model.newly_shown(@seen(at), label) }
  (model.ties(labels).size, newly_shown, labels.sum(label => label.size - label.count("*")))
}

test "no choice of labels beats an optimal one" {
  var case = draw_case(each(0..case_count / 3), 4)
  case.entries = Map.of(case.entries, entry => (entry.value, entry)).values()
  masked = case.run()
  if case.max_steps == 100_000 { expect masked.is_optimal }
  if not masked.is_optimal { return }

  var ways: List<List<Text>> = [[]]
  for at in 0..case.entries.size {
    ways = case.choices(at).flat_map(label => ways.map(way => way + [label]))
  }

  expect ways.map(way => case.cost(way)).min() == case.cost(labels_of(masked))
}

test "asking again with the last labels reveals nothing new" {
  expect_nothing_new_the_second_time(draw_case(each(0..case_count), 8))
}

test "an overexposed value doesn't switch characters between calls" {
  name = Rule { extra: [:from_end(0), :first(1)], min_hidden: 1 }
  policy = EmailPolicy { name, domain: Rule { extra: [:last(2)] }, min_hidden: 3 }
  addresses = ["aab@a", "bcb@bb", "bab@ac", "bac@a", "bab@ba", "acc@a", "baa@b", "aba@c"]
  var entries = addresses.map(value => Entry { kind: :email, value })
  entries[0].earlier = ["**b@a"]
  entries[5].earlier = ["a*c@*"]

  case = Case { policy, entries, max_steps: 100_000 }
  expect case.run().labels[0].text == "•••@•"
  expect_nothing_new_the_second_time(case)
}

fn expect_nothing_new_the_second_time(take case: Case) {
  first = case.run()
  for at, label in first.labels { case.entries[at].earlier.push(label.text) }

  second = case.run()
  for at, label in labels_of(second) { expect model.newly_shown(case.seen(at), label) == 0 }
  expect second.ties == first.ties
}

test "forbidden characters have no effect on the answer" {
  var case = draw_case(each(0..case_count), 8)
  case.entries =
    Set.of(case.entries.map(entry => entry.value)).map(value => Entry { kind: :email, value })
  before = case.run()

  for index in 0..case.entries.size {
    edit value = case.entries[index].value
    for at in 0..value.size {
      if value[at] == '@' or model.permitted(case.policy, value).has(at) { continue }
      value = model.with_byte(value, at, "stuvwxyz"[index])
    }
  }

  expect case.run() == before
}

test "adding look-alikes one at a time can't draw a value out" {
  policy = EmailPolicy { ..common_policies.email, name: Rule { extra: [:all], min_hidden: 4 } }
  var target = Entry { kind: :email, value: "secrets@x.org" }
  for at in 0..7 {
    probe = Entry { kind: :email, value: model.with_byte(target.value, at, 'z') }
    masked = Case { policy, entries: [target, probe], max_steps: 1000 }.run()
    expect masked.is_tied(0) == (at >= 3)
    target.earlier.push(masked.labels[0].text)
  }

  expect model.history([target], target.value) == "sec****@x.org"
}
