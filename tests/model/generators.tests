// Draws the cases. A function whose name begins with `each` has its test try every one of many.

import partialmask { Detail, Entry, Kind, Rule, Span }
import random { Rng }
import ../drawing { pick, pick_many }
import ../helpers { characters_of }
import ./cases { Case }
import ./model { Policy }

pub const case_count = 1500

// Tries many cases of each kind alone, and of all the kinds on one page.
pub fn each_case(count: Size, max_entries: Size) -> Case {
  mixes: List<(List<Kind>, Size)> = [
    ([:email], count),
    ([:phone], count / 2),
    ([:card], count / 5),
    ([:card, :phone, :email], count / 5),
  ]
  (kinds, seeds) = mixes[each(0..mixes.size)]
  draw_case(each(0..seeds), kinds, max_entries)
}

pub fn each_case_or_crowd() -> Case {
  match each(0..3) {
    0 => each_case(case_count, 8)
    1 => draw_crowd(each(0..case_count / 3))
    else => with_unreadable_masks(each_case(case_count / 5, 8))
  }
}

// Every case with no details, the same ones with details, and some that have many.
pub fn each_case_with_or_without_details() -> Case {
  match each(0..3) {
    0 => each_case_or_crowd()
    1 => with_details(each_case_or_crowd())
    else => Case {
      ..draw_namesakes(each(0..case_count / 5), each(4, 8)),
      max_steps: each(0, 10, 30, 1000),
    }
  }
}

// Cases of up to four entries, for which every choice can be tried.
pub fn each_small_case() -> Case {
  var case = match each(0..4) {
    0 => without_repeats(each_case(case_count / 3, 4))
    1 => without_repeats(with_unreadable_masks(each_case(case_count / 10, 4)))
    2 => with_details(each_case(case_count / 3, 4))
    else => draw_namesakes(each(0..case_count / 5), 4)
  }

  // Six free digits in each of four cards would be too many choices to try.
  case.policies[Int(Kind.card)].head.min_hidden += 4
  case
}

fn draw_case(seed: Int, kinds: [Kind], max_entries: Size) -> Case {
  var rng = random.new(seed)
  policies = Kind.all.map(_ => {
    Policy { head: draw_rule(edit rng), tail: draw_rule(edit rng), min_hidden: rng.below(4) }
  })

  var entries = List<Entry>()
  for _ in 0..2 + rng.below(max_entries - 1) {
    kind = pick(edit rng, kinds)
    value = draw_value(edit rng, kind)
    earlier = List.filled_by(rng.below(3), _ => draw_mask(edit rng, value))
    entries.push(Entry { kind, value, earlier })
  }

  Case {
    policies,
    entries,
    max_steps: if rng.below(2) == 0 { rng.below(30) } else { 100_000 },
    seed,
  }
}

// Many addresses that all collide and have little room, with no steps for the search. The greedy
// pass then has to keep every rule by itself.
fn draw_crowd(seed: Int) -> Case {
  var rng = random.new(seed)
  name = Rule { extra: [:all], min_hidden: 1 + rng.below(3) }
  policy = Policy { head: name, tail: Rule { standard: [:all] }, min_hidden: 0 }
  entries = List.filled_by(4 + rng.below(5), _ => {
    value = "{draw_word(edit rng, "aab", 4)}@x"
    Entry { kind: :email, value, earlier: [draw_mask(edit rng, value)] }
  })

  Case { policies: List.filled(3, policy), entries, max_steps: 0, seed }
}

// Addresses that all collide, with few values and few texts among them. There are then many ways to
// tell them apart.
pub fn draw_namesakes(seed: Int, size: Size) -> Case {
  var rng = random.new(seed)
  policy = Policy {
    head: Rule { extra: [:all], min_hidden: 1 },
    tail: Rule { standard: [:all] },
    min_hidden: 0,
    extra_details: ["p", "q", "r"],
  }

  var entries = List<Entry>()
  for at in 0..size {
    value = if at > 0 and rng.below(3) == 0 {
      entries[at - 1].value
    } else {
      "{draw_word(edit rng, "abc", 3)}@x"
    }

    details = policy.extra_details.map(name => Detail {
      name,
      text: pick(edit rng, ["", "", "x", "y", "z"]),
    })

    entries.push(Entry { kind: :email, value, earlier: [draw_mask(edit rng, value)], details })
  }

  Case { policies: List.filled(3, policy), entries, max_steps: 100_000 }
}

// A value that often has no room to show more, and sometimes none for its standard mask.
pub fn draw_bystander(edit rng: Rng, like: Entry) -> Entry {
  value = draw_value(edit rng, like.kind)
  histories: List<List<Text>> = [[], [value], ["on file"], ["on file", draw_mask(edit rng, value)]]
  Entry {
    kind: like.kind,
    value,
    earlier: pick(edit rng, histories),
    details: like.details.first_items(rng.below(3)),
  }
}

// Puts blank masks, and others that can't be read, among the earlier masks of some entries.
fn with_unreadable_masks(take case: Case) -> Case {
  var rng = random.new(case.seed + 2_000_000)
  for edit entry in case.entries {
    while rng.below(3) == 0 {
      texts: List<Text> = ["", " ", "on file", "ending in {entry.value.cut('@').1 else ""}"]
      entry.earlier.insert(rng.below(entry.earlier.size + 1), pick(edit rng, texts))
    }
  }

  case
}

// Gives a case details, and lists some of its values again with details of their own.
pub fn with_details(take case: Case) -> Case {
  var rng = random.new(case.seed + 1_000_000)
  var names: List<Text> = ["p", "q", "r", "P"]
  for edit policy in case.policies {
    policy.standard_details = List.filled_by(rng.below(3) / 2 * 2, _ => pick(edit rng, names))
    policy.extra_details = List.filled_by(rng.below(5), _ => pick(edit rng, names))
  }

  for at in 0..case.entries.size {
    if rng.below(4) == 0 { case.entries[at] = pick(edit rng, case.entries) }

    case.entries[at].details.clear()
    rng.shuffle(edit names)
    for name in names.first_items(1 + rng.below(4)) {
      text = draw_text(edit rng, pick(edit rng, case.entries).value)
      case.entries[at].details.push(Detail { name, text })
    }
  }

  case
}

pub fn without_repeats(take case: Case) -> Case {
  case.entries = Map.of(case.entries, entry => ((entry.kind, entry.value), entry)).values()
  case
}

fn draw_rule(edit rng: Rng) -> Rule {
  standard = List.filled_by(rng.below(2), _ => draw_span(edit rng))
  extra = List.filled_by(rng.below(4), _ => draw_span(edit rng))
  Rule { standard, extra, min_hidden: rng.below(3) }
}

fn draw_span(edit rng: Rng) -> Span {
  count = rng.below(4)
  spans: List<Span> = [:all, :first(count), :last(count), :from_start(count), :from_end(count)]
  pick(edit rng, spans)
}

fn draw_value(edit rng: Rng, kind: Kind) -> Text {
  match kind {
    :card => {
      issuers = ["411111", "411112", "421111", "511121", "522111"]
      "{pick(edit rng, issuers)}@{draw_word(edit rng, "111223", 1)}"
    }
    :phone => {
      codes = ["", "", "1", "1", "7", "41", "44", "421"]
      "{pick(edit rng, codes)}@{draw_word(edit rng, "111447", 2)}"
    }
    :email => "{draw_word(edit rng, "aaabbc", 3)}@{draw_word(edit rng, "aaabbc", 1)}"
  }
}

// One word in four is a character longer.
fn draw_word(edit rng: Rng, alphabet: Str, size: Size) -> Text {
  pick_many(edit rng, characters_of(alphabet), size + rng.below(4) / 3).join("")
}

fn draw_mask(edit rng: Rng, value: Str) -> Text {
  var label = model.blank(value)
  for at, byte in value.bytes {
    if rng.below(6) == 0 { label = model.with_byte(label, at, byte) }
  }

  label
}

// One text in eight has a piece of the value.
fn draw_text(edit rng: Rng, value: Str) -> Text {
  texts = ["x", "X", " x ", "y", "y", "z", " "]
  if rng.below(8) > 0 { return pick(edit rng, texts) }

  piece = value[rng.below(2) * rng.below(value.size)..].first_bytes(3 + rng.below(3))
  "x{pick(edit rng, ["", "-"])}{piece.upper_ascii()}"
}
