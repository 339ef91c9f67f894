// Says whether a reader can tell two masks apart.
//
// That takes a place where both show a character and the two differ. People don't count bullets,
// and a hidden character might be the very one that the other mask shows. Parts of different
// lengths only line up at their ends, so those are read inward from each end, as far as the first
// bullet.
//
// Showing more never makes two masks collide, and the search relies on that.

import ./masking { Mask }
import ./policies
import ./values { Part, Value }

// Two indexes, of which `first` is the lower.
pub data Pair { first: Size, second: Size }

// Returns every pair that can't be told apart, in order.
pub fn among(masks: [Mask]) -> List<Pair> {
  claim every pair: Pair { result.has(pair) == is_tie(masks, pair) }

  var pairs = List<Pair>()
  for first in 0..masks.size {
    for second in first + 1..masks.size {
      invariant every pair: Pair {
        pairs.has(pair) == ((pair.first, pair.second) < (first, second) and is_tie(masks, pair))
      }

      if collide(masks[first], masks[second]) { pairs.push(Pair { first, second }) }
    }
  }

  pairs
}

pub spec fn is_tie(masks: [Mask], pair: Pair) -> Bool {
  pair.first < pair.second < masks.size and collide(masks[pair.first], masks[pair.second])
}

pub fn collide(a: Mask, b: Mask) -> Bool {
  claim if look_alike(a, b) { result }

  a.subject.value.kind == b.subject.value.kind
    and not shows_difference(a, b, :head)
    and not shows_difference(a, b, :tail)
}

// Whatever the rule for telling masks apart, it mustn't pass two that agree wherever both show.
spec fn look_alike(a: Mask, b: Mask) -> Bool {
  one = a.subject.value
  other = b.subject.value
  one.kind == other.kind
    and one.head_size == other.head_size
    and one.characters.size == other.characters.size
    and every at, character in one.characters {
      if a.shown.has(at) and b.shown.has(at) { character == other.characters[at] }
    }
}

fn shows_difference(a: Mask, b: Mask, part: Part) -> Bool {
  size = a.subject.value.part(part).size
  if size != b.subject.value.part(part).size {
    return differs_inward(a, b, part, :front) or differs_inward(a, b, part, :back)
  }

  for offset in 0..size {
    if a.subject.value.part(part)[offset] != b.subject.value.part(part)[offset]
        and shows(a, part, :front, offset)
        and shows(b, part, :front, offset) {
      return true
    }
  }

  false
}

// The positions that each of two masks would have to add, for one difference to show.
pub data Clue { first: List<Int>, second: List<Int> }

// Returns every way to tell two masks of one kind apart by permitted positions. The masks may not
// have room for them.
pub fn clues(a: Mask, b: Mask) -> List<Clue> {
  var found = clues_in(a, b, :head) + clues_in(a, b, :tail)
  found.retain(clue => permits_all(a, clue.first) and permits_all(b, clue.second))
  found
}

fn clues_in(a: Mask, b: Mask, part: Part) -> List<Clue> {
  one = a.subject.value
  other = b.subject.value

  var found = List<Clue>()
  if one.part(part).size == other.part(part).size {
    rule = a.subject.policy.rule(part)
    for at in policies.positions(rule.standard + rule.extra, one, part) {
      opposite = other.start(part) + at - one.start(part)
      if one.characters[at] != other.characters[opposite] {
        found.push(Clue { first: still_hidden(a, [at]), second: still_hidden(b, [opposite]) })
      }
    }
  } else {
    for side in Side.all {
      depth = telling_depth(one, other, part, side) else continue
      found.push(Clue {
        first: still_hidden(a, run(one, part, side, depth)),
        second: still_hidden(b, run(other, part, side, depth)),
      })
    }
  }

  found
}

fn permits_all(mask: Mask, positions: [Int]) -> Bool {
  positions.all(at => mask.subject.policy.permits(mask.subject.value, at))
}

fn still_hidden(mask: Mask, positions: [Int]) -> List<Int> {
  positions.filter(at => not mask.shown.has(at))
}

fn run(value: Value, part: Part, side: Side, depth: Size) -> List<Int> {
  List.filled_by(min(depth, value.part(part).size), offset => position(value, part, side, offset))
}

type Side = front | back

fn differs_inward(a: Mask, b: Mask, part: Part, side: Side) -> Bool {
  depth = telling_depth(a.subject.value, b.subject.value, part, side) else return false
  shows_run(a, part, side, depth) and shows_run(b, part, side, depth)
}

// How many characters have to be read from one side before two parts differ, or one of them runs
// out. A missing part tells nothing, since a number with no country code may be in any country.
fn telling_depth(a: Value, b: Value, part: Part, side: Side) -> Size? {
  shorter = min(a.part(part).size, b.part(part).size)
  if shorter == 0 { return none }

  for offset in 0..shorter {
    in_a = a.characters[position(a, part, side, offset)]
    in_b = b.characters[position(b, part, side, offset)]
    if in_a != in_b { return offset + 1 }
  }

  shorter + 1
}

fn shows_run(mask: Mask, part: Part, side: Side, depth: Size) -> Bool {
  for offset in 0..min(depth, mask.subject.value.part(part).size) {
    if not shows(mask, part, side, offset) { return false }
  }

  true
}

fn shows(mask: Mask, part: Part, side: Side, offset: Size) -> Bool {
  mask.shown.has(position(mask.subject.value, part, side, offset))
}

fn position(value: Value, part: Part, side: Side, offset: Size) -> Int {
  match side {
    :front => value.start(part) + offset
    :back => value.end(part) - 1 - offset
  }
}
