// Checks the package against the model, on small pages that collide often. That covers the rules in
// NOTES.md about policies, ties, details and what's shown. Those about homes, a number's spellings,
// old labels and brackets are checked in tests/phones, and the one about scripts in
// tests/other_scripts.tests.

import partialmask { Detail, Entry, Rule }
import random
import ../drawing { pick }
import ../helpers { ties_of }
import ./cases { Case, shown_details }
import ./generators {
  case_count, draw_bystander, draw_namesakes, each_case, each_case_or_crowd,
  each_case_with_or_without_details, each_small_case, with_details, without_repeats,
}
import ./model { Policy }

test "each label is safe and has its standard mask and the right details, and the ties are exact" {
  case = each_case_with_or_without_details()
  masked = case.run()
  labels = case.labels(masked)
  expect ties_of(masked) == model.ties(case.entries, labels, shown_details(masked))
  for at, usable in case.usable() {
    label = masked.labels[at]
    expect case.choices(at).has(labels[at])
    expect label.is_overexposed == not model.obeys(case.policy_of(at), case.seen(at).possible)
    for other in 0..labels.size {
      if case.is_same_value(at, other) { expect labels[other] == labels[at] }
    }

    expect label.details
      == usable.filter(detail => not case.is_extra(at, detail) or label.details.has(detail))
    expect label.withheld
      == model.listed(case.policy_of(at), case.entries[at])
        .filter(detail => not usable.has(detail))
        .map(detail => detail.name)
  }
}

test "hiding anything extra would make a tie, and no detail could stand in for a character" {
  case = each_case_with_or_without_details()
  masked = case.run()
  labels = case.labels(masked)
  usable = case.usable()
  for index, entry in case.entries {
    for detail in masked.labels[index].details.filter(detail => case.is_extra(index, detail)) {
      var fewer = shown_details(masked)
      fewer[index].retain(other => other != detail)
      expect model.ties(case.entries, labels, fewer).size > masked.ties.size
    }

    standard = model.standard(case.policy_of(index), case.seen(index), entry.value)
    for at, byte in labels[index].bytes {
      if byte == standard[at] { continue }
      less = List.filled_by(labels.size, other => {
        if case.is_same_value(index, other) {
          model.with_byte(labels[other], at, '*')
        } else {
          labels[other]
        }
      })

      expect model.ties(case.entries, less, usable).size > masked.ties.size
    }
  }
}

test "showing more details or characters can't break a tie that's reported" {
  expect_no_tie_can_break(each_case_with_or_without_details())
}

// Drawn cases hardly ever need more than two rounds.
test "the greedy pass goes on for as long as hiding makes room" {
  name = Rule { extra: [:all], min_hidden: 4 }
  policies = List.filled(3, Policy { head: name, tail: Rule { standard: [:all] }, min_hidden: 0 })
  names = "aaaabab aaaabaa aaaaaaa abbaaaa bbbaaab aababbb baaabaa abaaabb"
  entries = names.words().map(word => Entry { kind: :email, value: "{word}@x" })
  expect_no_tie_can_break(Case { policies, entries, max_steps: 0 })
}

fn expect_no_tie_can_break(case: Case) {
  masked = case.run()
  labels = case.labels(masked)
  ties = model.ties(case.entries, labels, shown_details(masked))
  expect model.ties(case.entries, labels, case.usable()) == ties

  wider = List.filled_by(labels.size, at => {
    case.choices(at).filter(choice => model.newly_shown(choice, labels[at]) == 0)
  })

  for (first, second) in ties { expect not model.any_are_apart(wider[first], wider[second]) }
}

test "no choice of characters and details beats an optimal one" {
  case = each_small_case()
  masked = case.run()
  if case.max_steps == 100_000 { expect masked.is_optimal }
  if not masked.is_optimal { return }

  // Showing every detail leaves the fewest ties, so only the masks that are best with all of them
  // are tried with fewer.
  counted = case.counted_entries()
  usable = case.usable()
  ways = case.ways_to_mask().map(way => (case.cost(counted, way, usable), way))
  least = ways.map(way => way.0).min()
  detail_ways = case.ways_to_show_details()
  costs = ways
    .filter(way => way.0 == least)
    .flat_map(way => detail_ways.map(shown => case.cost(counted, way.1, shown)))
  expect costs.min() == case.cost(counted, case.labels(masked), shown_details(masked))
}

test "asking again with the last labels reveals no new character" {
  expect_nothing_new_the_second_time(each_case_with_or_without_details())
}

test "an overexposed value doesn't switch characters between calls" {
  name = Rule { extra: [:from_end(0), :first(1)], min_hidden: 1 }
  policy = Policy { head: name, tail: Rule { extra: [:last(2)] }, min_hidden: 3 }
  addresses = ["aab@a", "bcb@bb", "bab@ac", "bac@a", "bab@ba", "acc@a", "baa@b", "aba@c"]
  var entries = addresses.map(value => Entry { kind: :email, value })
  entries[0].earlier = ["**b@a"]
  entries[5].earlier = ["a*c@*"]

  case = Case { policies: List.filled(3, policy), entries, max_steps: 100_000 }
  expect case.run().labels[0].text == "•••@•"
  expect_nothing_new_the_second_time(case)
}

fn expect_nothing_new_the_second_time(take case: Case) {
  first = case.run()
  for at, label in case.labels(first) { case.entries[at].earlier.push(label) }

  second = case.run()
  for at, label in case.labels(second) { expect model.newly_shown(case.seen(at).sure, label) == 0 }
  expect second.ties == first.ties
}

test "forbidden characters have no effect on the answer" {
  var case = without_repeats(each_case_or_crowd())
  for edit entry in case.entries { entry.earlier.clear() }
  before = case.run()

  for index in 0..case.entries.size {
    Entry { kind, value, .. } = copy case.entries[index]
    permitted = model.permitted(case.policy(kind), value)

    // A country code's digits settle its length, which a label always shows.
    first = if kind is :phone { value.find_or_end('@') } else { 0 }
    for at in first..value.size {
      if value[at] == '@' or permitted.has(at) { continue }
      other = (if kind is :email { "stuvwxyz" } else { "02356894" })[index]
      case.entries[index].value = model.with_byte(case.entries[index].value, at, other)
    }
  }

  expect case.run() == before
}

test "adding look-alikes one at a time can't draw a value out" {
  name = Rule { extra: [:all], min_hidden: 4 }
  policies = List.filled(3, Policy { head: name, tail: Rule { standard: [:all] }, min_hidden: 1 })
  var target = Entry { kind: :email, value: "secrets@x.org" }
  for at in 0..7 {
    probe = Entry { kind: :email, value: model.with_byte(target.value, at, 'z') }
    masked = Case { policies, entries: [target, probe], max_steps: 1000 }.run()
    expect masked.is_tied(0) == (at >= 3)
    target.earlier.push(model.plain(:email, masked.labels[0].text))
  }

  expect model.history([target], :email, target.value).sure == "sec****@x.org"
}

test "a new value that can't be told from any that it collides with changes nothing else" {
  var case = each_case(case_count / 3, 12)
  if each(false, true) { case = with_details(case) }

  // A first character splits the page into groups, which have few steps to spare for each other.
  var rng = random.new(case.seed + 3_000_000)
  for edit policy in case.policies { policy.head.standard = [:first(1)] }
  case.max_steps = [rng.below(10), rng.below(100), 1000][rng.below(3)]

  added = draw_bystander(edit rng, pick(edit rng, case.entries))
  if case.entries.any(entry => entry.kind == added.kind and entry.value == added.value) { return }

  at = rng.below(case.entries.size + 1)
  var larger = copy case
  larger.entries.insert(at, added)
  usable = larger.usable()
  if larger.could_tell_apart(at) or usable[..at] + usable[at + 1..] != case.usable() { return }

  before = case.run()
  after = larger.run()
  labels = larger.whole_labels(after)
  expect labels[..at] + labels[at + 1..] == case.whole_labels(before)
  expect after.is_optimal == before.is_optimal
}

// Copies of one page at different domains don't collide, so their steps should only add up.
test "entries that only details link get the same characters as they do apart" {
  var page = draw_namesakes(each(0..case_count / 15), 4)
  page.max_steps = 200
  for edit entry in page.entries {
    entry.earlier.clear()
    entry.details = [Detail { name: "p", text: "one" }]
  }

  alone = page.run()
  if not alone.is_optimal { return }

  domains = ["s", "t", "u", "v", "w"]
  copies = domains.flat_map(domain => {
    page.entries.map(entry => Entry { ..entry, value: entry.value.replace("x", domain) })
  })

  details: List<Detail> = [Detail { name: "p", text: "two" }]
  link = Entry { kind: :email, value: "aaa@x", earlier: ["on file"], details }
  linked = Case { ..page, entries: copies + [link], max_steps: page.max_steps * domains.size }
  expect linked.labels(linked.run())[..copies.size]
    == domains.flat_map(domain => page.labels(alone).map(label => label.replace("x", domain)))
}
