// Checks each rule in NOTES.md against the model, on small lists that collide often.

import partialmask {
  CardPolicy, Detail, EmailPolicy, Entry, Kind, Masked, PhonePolicy, Policies, Rule, Span,
}
import random { Rng }
import ./model { Policy }
import ./helpers { characters_of, ties_of }
import ./drawing { pick, pick_many }

const case_count = 1500

// The entries are in the model's form, and there's a policy for each kind.
data Case { policies: List<Policy>, entries: List<Entry>, max_steps: Size, seed: Int = 0 }

// Tries many cases of each kind alone, and of all the kinds on one page.
fn each_case(count: Size, max_entries: Size) -> Case {
  mixes: List<(List<Kind>, Size)> = [
    ([:email], count),
    ([:phone], count / 2),
    ([:card], count / 5),
    ([:card, :phone, :email], count / 5),
  ]
  (kinds, seeds) = mixes[each(0..mixes.size)]
  draw_case(each(0..seeds), kinds, max_entries)
}

fn each_case_or_crowd() -> Case {
  match each(0..3) {
    0 => each_case(case_count, 8)
    1 => draw_crowd(each(0..case_count / 3))
    else => with_unreadable_masks(each_case(case_count / 5, 8))
  }
}

// Every case with no details, the same ones with details, and some that have many.
fn each_case_with_or_without_details() -> Case {
  match each(0..3) {
    0 => each_case_or_crowd()
    1 => with_details(each_case_or_crowd())
    else => Case {
      ..draw_namesakes(each(0..case_count / 5), each(4, 8)),
      max_steps: each(0, 10, 30, 1000),
    }
  }
}

// Cases of up to four entries, for which every choice can be tried.
fn each_small_case() -> Case {
  var case = match each(0..4) {
    0 => without_repeats(each_case(case_count / 3, 4))
    1 => without_repeats(with_unreadable_masks(each_case(case_count / 10, 4)))
    2 => with_details(each_case(case_count / 3, 4))
    else => draw_namesakes(each(0..case_count / 5), 4)
  }

  // Six free digits in each of four cards would be too many choices to try.
  case.policies[Int(Kind.card)].head.min_hidden += 4
  case
}

// Puts blank masks, and others that can't be read, among the earlier masks of some entries.
fn with_unreadable_masks(take case: Case) -> Case {
  var rng = random.new(case.seed + 2_000_000)
  for edit entry in case.entries {
    while rng.below(3) == 0 {
      texts: List<Text> = ["", " ", "on file", "ending in {entry.value.cut('@').1 else ""}"]
      entry.earlier.insert(rng.below(entry.earlier.size + 1), pick(edit rng, texts))
    }
  }

  case
}

fn draw_case(seed: Int, kinds: [Kind], max_entries: Size) -> Case {
  var rng = random.new(seed)
  policies = Kind.all.map(_ => {
    Policy { head: draw_rule(edit rng), tail: draw_rule(edit rng), min_hidden: rng.below(4) }
  })

  var entries = List<Entry>()
  for _ in 0..2 + rng.below(max_entries - 1) {
    kind = pick(edit rng, kinds)
    value = draw_value(edit rng, kind)
    earlier = List.filled_by(rng.below(3), _ => draw_mask(edit rng, value))
    entries.push(Entry { kind, value, earlier })
  }

  Case {
    policies,
    entries,
    max_steps: if rng.below(2) == 0 { rng.below(30) } else { 100_000 },
    seed,
  }
}

// Many addresses that all collide and have little room, with no steps for the search. The greedy
// pass then has to keep every rule by itself.
fn draw_crowd(seed: Int) -> Case {
  var rng = random.new(seed)
  name = Rule { extra: [:all], min_hidden: 1 + rng.below(3) }
  policy = Policy { head: name, tail: Rule { standard: [:all] }, min_hidden: 0 }
  entries = List.filled_by(4 + rng.below(5), _ => {
    value = "{draw_word(edit rng, "aab", 4)}@x"
    Entry { kind: :email, value, earlier: [draw_mask(edit rng, value)] }
  })

  Case { policies: List.filled(3, policy), entries, max_steps: 0, seed }
}

fn draw_rule(edit rng: Rng) -> Rule {
  standard = List.filled_by(rng.below(2), _ => draw_span(edit rng))
  extra = List.filled_by(rng.below(4), _ => draw_span(edit rng))
  Rule { standard, extra, min_hidden: rng.below(3) }
}

fn draw_span(edit rng: Rng) -> Span {
  count = rng.below(4)
  spans: List<Span> = [:all, :first(count), :last(count), :from_start(count), :from_end(count)]
  pick(edit rng, spans)
}

fn draw_value(edit rng: Rng, kind: Kind) -> Text {
  match kind {
    :card => {
      issuers = ["411111", "411112", "421111", "511121", "522111"]
      "{pick(edit rng, issuers)}@{draw_word(edit rng, "111223", 1)}"
    }
    :phone => {
      codes = ["", "", "1", "1", "7", "41", "44", "421"]
      "{pick(edit rng, codes)}@{draw_word(edit rng, "111447", 2)}"
    }
    :email => "{draw_word(edit rng, "aaabbc", 3)}@{draw_word(edit rng, "aaabbc", 1)}"
  }
}

// One word in four is a character longer.
fn draw_word(edit rng: Rng, alphabet: Str, size: Size) -> Text {
  pick_many(edit rng, characters_of(alphabet), size + rng.below(4) / 3).join("")
}

fn draw_mask(edit rng: Rng, value: Str) -> Text {
  var label = model.blank(value)
  for at, byte in value.bytes {
    if rng.below(6) == 0 { label = model.with_byte(label, at, byte) }
  }

  label
}

// Writes a value or a mask as a caller would. Neighbors get different styles, so that a value
// that's listed twice may have two spellings.
fn spell(kind: Kind, plain: Str, style: Int) -> Text {
  gap = ["", " ", "-"][style % 3]
  text = match kind {
    :card => plain.replace("@", gap)
    :phone => "{if plain.starts_with("@") { "" } else { "+" }}{plain.replace("@", gap)}"
    :email => if style % 2 == 0 { copy plain } else { plain.upper_ascii() }
  }

  // The model reads a mask by position. For a number with no plus, only bullets have to mean that.
  if kind is :phone and plain.starts_with("@") { return text.replace("*", "•") }
  text.replace("*", ["*", "•", "x", "X"][style % if kind is :email { 2 } else { 4 }])
}

fn Case.policy(self, kind: Kind) -> read Policy { @policies[Int(kind)] }

fn Case.run(self) -> Masked {
  card = @policy(:card)
  phone = @policy(:phone)
  email = @policy(:email)
  policies = Policies {
    card: CardPolicy {
      issuer: card.head,
      account: card.tail,
      min_hidden: card.min_hidden,
      standard_details: card.standard_details,
      extra_details: card.extra_details,
    },
    phone: PhonePolicy {
      country_code: phone.head,
      number: phone.tail,
      min_hidden: phone.min_hidden,
      standard_details: phone.standard_details,
      extra_details: phone.extra_details,
    },
    email: EmailPolicy {
      name: email.head,
      domain: email.tail,
      min_hidden: email.min_hidden,
      standard_details: email.standard_details,
      extra_details: email.extra_details,
    },
  }

  var spelled = List<Entry>()
  for at, entry in @entries {
    earlier = entry.earlier.map(label => {
      if model.can_be_read(label) { spell(entry.kind, label, at + 1) } else { copy label }
    })

    spelled.push(Entry { ..entry, value: spell(entry.kind, entry.value, at), earlier })
  }

  masked = partialmask.mask(spelled, policies, @max_steps)
  expect masked.labels.map(label => label.unreadable_masks) == @entries.map(model.unreadable_masks)
  masked
}

fn Case.labels(self, masked: Masked) -> List<Text> {
  expect masked.labels.size == @entries.size
  List.filled_by(@entries.size, at => model.plain(@entries[at].kind, masked.labels[at].text))
}

fn Case.seen(self, entry: Int) -> model.History {
  model.history(@entries, @entries[entry].kind, @entries[entry].value)
}

fn Case.policy_of(self, entry: Int) -> read Policy { @policy(@entries[entry].kind) }

fn without_repeats(take case: Case) -> Case {
  case.entries = Map.of(case.entries, entry => ((entry.kind, entry.value), entry)).values()
  case
}

fn Case.choices(self, entry: Int) -> List<Text> {
  model.choices(@policy_of(entry), @seen(entry), @entries[entry].value)
}

test "each label is safe and has its standard mask and the right details, and the ties are exact" {
  case = each_case_with_or_without_details()
  masked = case.run()
  labels = case.labels(masked)
  expect ties_of(masked) == model.ties(case.entries, labels, shown_details(masked))
  for at, usable in case.usable() {
    label = masked.labels[at]
    expect case.choices(at).has(labels[at])
    expect label.is_overexposed == not model.obeys(case.policy_of(at), case.seen(at).possible)
    for other in 0..labels.size {
      if case.is_same_value(at, other) { expect labels[other] == labels[at] }
    }

    expect label.details
      == usable.filter(detail => not case.is_extra(at, detail) or label.details.has(detail))
    expect label.withheld
      == model.listed(case.policy_of(at), case.entries[at])
        .filter(detail => not usable.has(detail))
        .map(detail => detail.name)
  }
}

test "hiding anything extra would make a tie, and no detail could stand in for a character" {
  case = each_case_with_or_without_details()
  masked = case.run()
  labels = case.labels(masked)
  usable = case.usable()
  for index, entry in case.entries {
    for detail in masked.labels[index].details.filter(detail => case.is_extra(index, detail)) {
      var fewer = shown_details(masked)
      fewer[index].retain(other => other != detail)
      expect model.ties(case.entries, labels, fewer).size > masked.ties.size
    }

    standard = model.standard(case.policy_of(index), case.seen(index), entry.value)
    for at, byte in labels[index].bytes {
      if byte == standard[at] { continue }
      less = List.filled_by(labels.size, other => {
        if case.is_same_value(index, other) {
          model.with_byte(labels[other], at, '*')
        } else {
          labels[other]
        }
      })

      expect model.ties(case.entries, less, usable).size > masked.ties.size
    }
  }
}

test "showing more details or characters can't break a tie that's reported" {
  expect_no_tie_can_break(each_case_with_or_without_details())
}

// Drawn cases hardly ever need more than two rounds.
test "the greedy pass goes on for as long as hiding makes room" {
  name = Rule { extra: [:all], min_hidden: 4 }
  policies = List.filled(3, Policy { head: name, tail: Rule { standard: [:all] }, min_hidden: 0 })
  names = "aaaabab aaaabaa aaaaaaa abbaaaa bbbaaab aababbb baaabaa abaaabb"
  entries = names.words().map(word => Entry { kind: :email, value: "{word}@x" })
  expect_no_tie_can_break(Case { policies, entries, max_steps: 0 })
}

fn expect_no_tie_can_break(case: Case) {
  masked = case.run()
  labels = case.labels(masked)
  ties = model.ties(case.entries, labels, shown_details(masked))
  expect model.ties(case.entries, labels, case.usable()) == ties

  wider = List.filled_by(labels.size, at => {
    case.choices(at).filter(choice => model.newly_shown(choice, labels[at]) == 0)
  })

  for (first, second) in ties { expect not any_are_apart(wider[first], wider[second]) }
}

test "asking again with the last labels reveals no new character" {
  expect_nothing_new_the_second_time(each_case_with_or_without_details())
}

test "an overexposed value doesn't switch characters between calls" {
  name = Rule { extra: [:from_end(0), :first(1)], min_hidden: 1 }
  policy = Policy { head: name, tail: Rule { extra: [:last(2)] }, min_hidden: 3 }
  addresses = ["aab@a", "bcb@bb", "bab@ac", "bac@a", "bab@ba", "acc@a", "baa@b", "aba@c"]
  var entries = addresses.map(value => Entry { kind: :email, value })
  entries[0].earlier = ["**b@a"]
  entries[5].earlier = ["a*c@*"]

  case = Case { policies: List.filled(3, policy), entries, max_steps: 100_000 }
  expect case.run().labels[0].text == "•••@•"
  expect_nothing_new_the_second_time(case)
}

fn expect_nothing_new_the_second_time(take case: Case) {
  first = case.run()
  for at, label in case.labels(first) { case.entries[at].earlier.push(label) }

  second = case.run()
  for at, label in case.labels(second) { expect model.newly_shown(case.seen(at).sure, label) == 0 }
  expect second.ties == first.ties
}

test "forbidden characters have no effect on the answer" {
  var case = without_repeats(each_case_or_crowd())
  for edit entry in case.entries { entry.earlier.clear() }
  before = case.run()

  for index in 0..case.entries.size {
    Entry { kind, value, .. } = copy case.entries[index]
    permitted = model.permitted(case.policy(kind), value)

    // A country code's digits settle its length, which a label always shows.
    first = if kind is :phone { value.find_or_end('@') } else { 0 }
    for at in first..value.size {
      if value[at] == '@' or permitted.has(at) { continue }
      other = (if kind is :email { "stuvwxyz" } else { "02356894" })[index]
      case.entries[index].value = model.with_byte(case.entries[index].value, at, other)
    }
  }

  expect case.run() == before
}

test "adding look-alikes one at a time can't draw a value out" {
  name = Rule { extra: [:all], min_hidden: 4 }
  policies = List.filled(3, Policy { head: name, tail: Rule { standard: [:all] }, min_hidden: 1 })
  var target = Entry { kind: :email, value: "secrets@x.org" }
  for at in 0..7 {
    probe = Entry { kind: :email, value: model.with_byte(target.value, at, 'z') }
    masked = Case { policies, entries: [target, probe], max_steps: 1000 }.run()
    expect masked.is_tied(0) == (at >= 3)
    target.earlier.push(model.plain(:email, masked.labels[0].text))
  }

  expect model.history([target], :email, target.value).sure == "sec****@x.org"
}

// Addresses that all collide, with few values and few texts among them. There are then many ways to
// tell them apart.
fn draw_namesakes(seed: Int, size: Size) -> Case {
  var rng = random.new(seed)
  policy = Policy {
    head: Rule { extra: [:all], min_hidden: 1 },
    tail: Rule { standard: [:all] },
    min_hidden: 0,
    extra_details: ["p", "q", "r"],
  }

  var entries = List<Entry>()
  for at in 0..size {
    value = if at > 0 and rng.below(3) == 0 {
      entries[at - 1].value
    } else {
      "{draw_word(edit rng, "abc", 3)}@x"
    }

    details = policy.extra_details.map(name => Detail {
      name,
      text: pick(edit rng, ["", "", "x", "y", "z"]),
    })

    entries.push(Entry { kind: :email, value, earlier: [draw_mask(edit rng, value)], details })
  }

  Case { policies: List.filled(3, policy), entries, max_steps: 100_000 }
}

// Gives a case details, and lists some of its values again with details of their own.
fn with_details(take case: Case) -> Case {
  var rng = random.new(case.seed + 1_000_000)
  var names: List<Text> = ["p", "q", "r", "P"]
  for edit policy in case.policies {
    policy.standard_details = List.filled_by(rng.below(3) / 2 * 2, _ => pick(edit rng, names))
    policy.extra_details = List.filled_by(rng.below(5), _ => pick(edit rng, names))
  }

  for at in 0..case.entries.size {
    if rng.below(4) == 0 { case.entries[at] = pick(edit rng, case.entries) }

    case.entries[at].details.clear()
    rng.shuffle(edit names)
    for name in names.first_items(1 + rng.below(4)) {
      text = draw_text(edit rng, pick(edit rng, case.entries).value)
      case.entries[at].details.push(Detail { name, text })
    }
  }

  case
}

// One text in eight has a piece of the value.
fn draw_text(edit rng: Rng, value: Str) -> Text {
  texts = ["x", "X", " x ", "y", "y", "z", " "]
  if rng.below(8) > 0 { return pick(edit rng, texts) }

  piece = value[rng.below(2) * rng.below(value.size)..].first_bytes(3 + rng.below(3))
  "x{pick(edit rng, ["", "-"])}{piece.upper_ascii()}"
}

fn Case.is_withheld(self, detail: Detail) -> Bool {
  for at, entry in @entries {
    standard = model.standard(@policy_of(at), @seen(at), entry.value)
    if model.gives_away(detail.text, entry.kind, entry.value, standard) { return true }
  }

  false
}

// All that each entry could show.
fn Case.usable(self) -> List<List<Detail>> {
  @entries.map(entry => {
    model.listed(@policy(entry.kind), entry).filter(detail => not @is_withheld(detail))
  })
}

fn Case.is_extra(self, entry: Int, detail: Detail) -> Bool {
  not @policy_of(entry).standard_details.has(detail.name)
}

fn shown_details(masked: Masked) -> List<List<Detail>> { masked.labels.map(label => label.details) }

fn Case.is_same_value(self, a: Int, b: Int) -> Bool {
  @entries[a].kind == @entries[b].kind and @entries[a].value == @entries[b].value
}

// Ties, new characters, all characters, extra details, and the sum of those details' places.
// They're counted over the entries that don't repeat an earlier one's value and details.
fn Case.cost(
  self,
  counted: [Int],
  labels: [Text],
  shown: [List<Detail>],
) -> (Int, Int, Int, Int, Int) {
  places = counted.flat_map(at => {
    shown[at]
      .filter(detail => @is_extra(at, detail))
      .map(detail => @policy_of(at).extra_details.find(detail.name) else panic("it's listed"))
  })

  (
    model.ties(@entries, labels, shown).count(((a, b)) => counted.has(a) and counted.has(b)),
    counted.sum(at => model.newly_shown(@seen(at).possible, labels[at])),
    counted.sum(at => labels[at].size - labels[at].count("*")),
    places.size,
    places.sum(),
  )
}

fn Case.counted_entries(self) -> List<Int> {
  keys = @usable().map(usable => usable.map(detail => (detail.name, detail.text.lower_ascii())))
  var counted = List<Int>()
  for at in 0..@entries.size {
    if not counted.any(other => @is_same_value(at, other) and keys[at] == keys[other]) {
      counted.push(at)
    }
  }

  counted
}

// Every choice of labels in which entries with one value show the same characters.
fn Case.ways_to_mask(self) -> List<List<Text>> {
  var ways: List<List<Text>> = [[]]
  for at in 0..@entries.size {
    ways = @choices(at).flat_map(label => ways.map(way => way + [label]))
    for other in 0..at {
      if @is_same_value(at, other) { ways.retain(way => way[at] == way[other]) }
    }
  }

  ways
}

fn Case.ways_to_show_details(self) -> List<List<List<Detail>>> {
  var ways: List<List<List<Detail>>> = [[]]
  for at, usable in @usable() {
    var choices: List<List<Detail>> = [usable.filter(detail => not @is_extra(at, detail))]
    for detail in usable {
      if @is_extra(at, detail) { choices += choices.map(choice => choice + [detail]) }
    }

    ways = choices.flat_map(choice => ways.map(way => way + [choice]))
  }

  ways
}

test "no choice of characters and details beats an optimal one" {
  case = each_small_case()
  masked = case.run()
  if case.max_steps == 100_000 { expect masked.is_optimal }
  if not masked.is_optimal { return }

  // Showing every detail leaves the fewest ties, so only the masks that are best with all of them
  // are tried with fewer.
  counted = case.counted_entries()
  usable = case.usable()
  ways = case.ways_to_mask().map(way => (case.cost(counted, way, usable), way))
  least = ways.map(way => way.0).min()
  detail_ways = case.ways_to_show_details()
  costs = ways
    .filter(way => way.0 == least)
    .flat_map(way => detail_ways.map(shown => case.cost(counted, way.1, shown)))
  expect costs.min() == case.cost(counted, case.labels(masked), shown_details(masked))
}

// A value that often has no room to show more, and sometimes none for its standard mask.
fn draw_bystander(edit rng: Rng, like: Entry) -> Entry {
  value = draw_value(edit rng, like.kind)
  histories: List<List<Text>> = [[], [value], ["on file"], ["on file", draw_mask(edit rng, value)]]
  Entry {
    kind: like.kind,
    value,
    earlier: pick(edit rng, histories),
    details: like.details.first_items(rng.below(3)),
  }
}

// Whether anything that's permitted could tell an entry from one that it collides with.
fn Case.could_tell_apart(self, entry: Int) -> Bool {
  standard = List.filled_by(@entries.size, at => @choices(at)[0])
  usable = @usable()
  always = List.filled_by(usable.size, at => usable[at].filter(detail => not @is_extra(at, detail)))
  model.ties(@entries, standard, always).any(((first, second)) => {
    (first == entry or second == entry)
      and (not model.ties(@entries, standard, usable).has((first, second))
        or any_are_apart(@choices(first), @choices(second)))
  })
}

fn any_are_apart(ours: [Text], theirs: [Text]) -> Bool {
  ours.any(a => theirs.any(b => model.are_apart(a, b)))
}

test "a new value that can't be told from any that it collides with changes nothing else" {
  var case = each_case(case_count / 3, 12)
  if each(false, true) { case = with_details(case) }

  // A first character splits the page into groups, which have few steps to spare for each other.
  var rng = random.new(case.seed + 3_000_000)
  for edit policy in case.policies { policy.head.standard = [:first(1)] }
  case.max_steps = [rng.below(10), rng.below(100), 1000][rng.below(3)]

  added = draw_bystander(edit rng, pick(edit rng, case.entries))
  if case.entries.any(entry => entry.kind == added.kind and entry.value == added.value) { return }

  at = rng.below(case.entries.size + 1)
  var larger = copy case
  larger.entries.insert(at, added)
  usable = larger.usable()
  if larger.could_tell_apart(at) or usable[..at] + usable[at + 1..] != case.usable() { return }

  before = case.run()
  after = larger.run()
  labels = larger.whole_labels(after)
  expect labels[..at] + labels[at + 1..] == case.whole_labels(before)
  expect after.is_optimal == before.is_optimal
}

// Their texts are in the model's form, since an entry's spelling changes with its index.
fn Case.whole_labels(self, masked: Masked) -> List<partialmask.Label> {
  texts = @labels(masked)
  List.filled_by(texts.size, at => partialmask.Label { ..masked.labels[at], text: texts[at] })
}

// Copies of one page at different domains don't collide, so their steps should only add up.
test "entries that only details link get the same characters as they do apart" {
  var page = draw_namesakes(each(0..case_count / 15), 4)
  page.max_steps = 200
  for edit entry in page.entries {
    entry.earlier.clear()
    entry.details = [Detail { name: "p", text: "one" }]
  }

  alone = page.run()
  if not alone.is_optimal { return }

  domains = ["s", "t", "u", "v", "w"]
  copies = domains.flat_map(domain => {
    page.entries.map(entry => Entry { ..entry, value: entry.value.replace("x", domain) })
  })

  details: List<Detail> = [Detail { name: "p", text: "two" }]
  link = Entry { kind: :email, value: "aaa@x", earlier: ["on file"], details }
  linked = Case { ..page, entries: copies + [link], max_steps: page.max_steps * domains.size }
  expect linked.labels(linked.run())[..copies.size]
    == domains.flat_map(domain => page.labels(alone).map(label => label.replace("x", domain)))
}
