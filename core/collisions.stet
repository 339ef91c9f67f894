// Says whether a reader can tell two masks apart.
//
// That takes a place where both show a character and the two differ. People don't count bullets,
// and a hidden character might be the very one that the other mask shows. Parts of different
// lengths only line up at their ends, so those are read inward from each end, as far as the first
// bullet. A phone number with no plus may begin with a prefix, so from the front it has to differ
// wherever it might really begin.

import ./masking { Mask }
import ./policies
import ./values { Part, Value }

// Two indexes, of which `first` is the lower.
pub data Pair { first: Size, second: Size }

// Returns every pair that can't be told apart, in order.
pub fn among(masks: [Mask]) -> List<Pair> {
  claim every pair: Pair { result.has(pair) == is_tie(masks, pair) }

  var pairs = List<Pair>()
  for first in 0..masks.size {
    for second in first + 1..masks.size {
      invariant every pair: Pair {
        pairs.has(pair) == ((pair.first, pair.second) < (first, second) and is_tie(masks, pair))
      }

      if collide(masks[first], masks[second]) { pairs.push(Pair { first, second }) }
    }
  }

  pairs
}

pub spec fn is_tie(masks: [Mask], pair: Pair) -> Bool {
  pair.first < pair.second < masks.size and not are_apart(masks[pair.first], masks[pair.second])
}

pub fn collide(a: Mask, b: Mask) -> Bool {
  claim result == not are_apart(a, b)
  claim if agree_where_both_show(a, b) { result }

  a.subject.value.kind == b.subject.value.kind
    and not shows_difference(a, b, :head)
    and not shows_difference(a, b, :tail)
}

// The rule for telling masks apart, by nothing but what a reader sees of them.
spec fn are_apart(a: Mask, b: Mask) -> Bool {
  a.subject.value.kind != b.subject.value.kind
    or parts_differ(a, b, :head)
    or parts_differ(a, b, :tail)
}

spec fn parts_differ(a: Mask, b: Mask, part: Part) -> Bool {
  if length(a, part) != length(b, part) {
    return ends_differ(a, b, part, :front) or ends_differ(a, b, part, :back)
  }

  any offset in 0..length(a, part) {
    visible(a, part, :front, offset) is some(one)
      and visible(b, part, :front, offset) is some(other)
      and one != other
  }
}

spec fn ends_differ(a: Mask, b: Mask, part: Part, side: Side) -> Bool {
  every skip_a in skips(a.subject.value, part, side) {
    every skip_b in skips(b.subject.value, part, side) {
      rests_differ(a, skip_a, b, skip_b, part, side)
    }
  }
}

// Reading inward, both show everything up to a place where what follows the skipped characters
// differs, or the shorter one has ended.
spec fn rests_differ(a: Mask, skip_a: Int, b: Mask, skip_b: Int, part: Part, side: Side) -> Bool {
  shorter = min(length(a, part) - skip_a, length(b, part) - skip_b)
  shorter > 0 and any offset in 0..=shorter {
    has_no_bullet(a, part, side, skip_a + offset)
      and has_no_bullet(b, part, side, skip_b + offset)
      and visible(a, part, side, skip_a + offset) != visible(b, part, side, skip_b + offset)
  }
}

spec fn has_no_bullet(mask: Mask, part: Part, side: Side, through: Int) -> Bool {
  every offset in 0..min(through + 1, length(mask, part)) {
    visible(mask, part, side, offset) is not none
  }
}

// The character this far in from one side of a part. It's none if that's hidden or past the end.
spec fn visible(mask: Mask, part: Part, side: Side, offset: Int) -> Text? {
  if not (0 <= offset < length(mask, part)) { return none }

  start = if part is :head { 0 } else { mask.subject.value.head_size }
  at = start + if side is :front { offset } else { length(mask, part) - 1 - offset }
  if mask.shown.has(at) { mask.subject.value.characters[at] } else { none }
}

spec fn length(mask: Mask, part: Part) -> Int {
  value = mask.subject.value
  if part is :head { value.head_size } else { value.characters.size - value.head_size }
}

// Showing more never makes two masks collide, and the search relies on that.
pub proof fn showing_more_keeps_apart(a: Mask, wider: Mask, b: Mask) {
  require wider.subject.value == a.subject.value, wider.shown.has_all(a.shown)

  claim if are_apart(a, b) { are_apart(wider, b) and are_apart(b, wider) }

  // One step for each part.
  showing_more_keeps_parts_apart(a, wider, b, :head)
  showing_more_keeps_parts_apart(a, wider, b, :tail)
}

proof fn showing_more_keeps_parts_apart(a: Mask, wider: Mask, b: Mask, part: Part) {
  require wider.subject.value == a.subject.value, wider.shown.has_all(a.shown)

  claim if parts_differ(a, b, part) {
    parts_differ(wider, b, part) and parts_differ(b, wider, part)
  }

  // Parts of different lengths take one step for each side.
  showing_more_keeps_ends_apart(a, wider, b, part, :front)
  showing_more_keeps_ends_apart(a, wider, b, part, :back)
}

proof fn showing_more_keeps_ends_apart(a: Mask, wider: Mask, b: Mask, part: Part, side: Side) {
  require wider.subject.value == a.subject.value, wider.shown.has_all(a.shown)

  claim if ends_differ(a, b, part, side) {
    ends_differ(wider, b, part, side) and ends_differ(b, wider, part, side)
  }
}

// Whatever the rule for telling masks apart, it mustn't pass two that agree wherever both show.
spec fn agree_where_both_show(a: Mask, b: Mask) -> Bool {
  one = a.subject.value
  other = b.subject.value
  one.kind == other.kind
    and one.head_size == other.head_size
    and one.characters.size == other.characters.size
    and every at, character in one.characters {
      if a.shown.has(at) and b.shown.has(at) { character == other.characters[at] }
    }
}

fn shows_difference(a: Mask, b: Mask, part: Part) -> Bool {
  claim result == parts_differ(a, b, part)

  one = a.subject.value.part(part)
  other = b.subject.value.part(part)
  if one.size != other.size {
    return differs_inward(a, b, part, :front) or differs_inward(a, b, part, :back)
  }

  for offset in 0..one.size {
    if one[offset] != other[offset]
        and shows(a, part, :front, offset)
        and shows(b, part, :front, offset) {
      return true
    }
  }

  false
}

// The positions that each of two masks would have to add, for one difference to show.
pub data Clue { first: List<Int>, second: List<Int> }

// Returns every way to tell two masks of one kind apart by permitted positions. The masks may not
// have room for them.
pub fn clues(a: Mask, b: Mask) -> List<Clue> {
  var found = clues_in(a, b, :head) + clues_in(a, b, :tail)
  found.retain(clue => permits_all(a, clue.first) and permits_all(b, clue.second))
  found
}

fn clues_in(a: Mask, b: Mask, part: Part) -> List<Clue> {
  one = a.subject.value
  other = b.subject.value

  var found = List<Clue>()
  if one.part(part).size == other.part(part).size {
    rule = a.subject.policy.rule(part)
    for at in policies.positions(rule.standard + rule.extra, one, part) {
      opposite = other.start(part) + at - one.start(part)
      if one.characters[at] != other.characters[opposite] {
        found.push(Clue { first: still_hidden(a, [at]), second: still_hidden(b, [opposite]) })
      }
    }
  } else {
    found = Side.all.filter_map(side => inward_clue(a, b, part, side))
  }

  found
}

fn inward_clue(a: Mask, b: Mask, part: Part, side: Side) -> Clue? {
  one = a.subject.value
  other = b.subject.value

  var first: Size = 0, second: Size = 0
  for skip_a in skips(one, part, side) {
    for skip_b in skips(other, part, side) {
      depth = try telling_depth(one, skip_a, other, skip_b, part, side)
      first = max(first, skip_a + depth)
      second = max(second, skip_b + depth)
    }
  }

  Clue {
    first: still_hidden(a, run(one, part, side, first)),
    second: still_hidden(b, run(other, part, side, second)),
  }
}

fn permits_all(mask: Mask, positions: [Int]) -> Bool {
  positions.all(at => mask.subject.policy.permits(mask.subject.value, at))
}

fn still_hidden(mask: Mask, positions: [Int]) -> List<Int> {
  positions.filter(at => not mask.shown.has(at))
}

fn run(value: Value, part: Part, side: Side, depth: Size) -> List<Int> {
  List.filled_by(min(depth, value.part(part).size), offset => position(value, part, side, offset))
}

type Side = front | back

// How many characters at one side of a part may be a prefix. Only a phone number with no plus has
// any.
fn skips(value: Value, part: Part, side: Side) -> List<Size> {
  claim result.has(0)
  claim if value.kind is not :phone or value.head_size > 0 or side is :back { result == [0] }

  if part is :tail and side is :front and value.head_size == 0 { value.tail_starts() } else { [0] }
}

fn differs_inward(a: Mask, b: Mask, part: Part, side: Side) -> Bool {
  claim result == ends_differ(a, b, part, side)

  skips(a.subject.value, part, side).all(skip_a => {
    skips(b.subject.value, part, side)
      .all(skip_b => differs_after(a, skip_a, b, skip_b, part, side))
  })
}

fn differs_after(a: Mask, skip_a: Size, b: Mask, skip_b: Size, part: Part, side: Side) -> Bool {
  claim result == rests_differ(a, skip_a, b, skip_b, part, side)

  depth =
    telling_depth(a.subject.value, skip_a, b.subject.value, skip_b, part, side) else return false

  shows_run(a, part, side, skip_a + depth) and shows_run(b, part, side, skip_b + depth)
}

// How many more characters have to be read from one side before two parts differ, or one of them
// runs out. A missing part tells nothing, since a number with no country code may be in any
// country.
fn telling_depth(a: Value, skip_a: Size, b: Value, skip_b: Size, part: Part, side: Side) -> Size? {
  left_in_a = a.part(part).size - skip_a
  left_in_b = b.part(part).size - skip_b
  shorter = min(left_in_a, left_in_b)
  if shorter <= 0 { return none }

  for offset in 0..shorter {
    in_a = a.characters[position(a, part, side, skip_a + offset)]
    in_b = b.characters[position(b, part, side, skip_b + offset)]
    if in_a != in_b { return offset + 1 }
  }

  if left_in_a == left_in_b { none } else { shorter + 1 }
}

fn shows_run(mask: Mask, part: Part, side: Side, depth: Size) -> Bool {
  claim result == has_no_bullet(mask, part, side, depth - 1)

  for offset in 0..min(depth, mask.subject.value.part(part).size) {
    if not shows(mask, part, side, offset) { return false }
  }

  true
}

fn shows(mask: Mask, part: Part, side: Side, offset: Size) -> Bool {
  mask.shown.has(position(mask.subject.value, part, side, offset))
}

fn position(value: Value, part: Part, side: Side, offset: Size) -> Int {
  match side {
    :front => value.start(part) + offset
    :back => value.end(part) - 1 - offset
  }
}
