// A mask is the set of a value's positions that a label shows. Only this module can make or change
// one, so no other code can arrive at a mask that shows too much.

import ./histories { History }
import ./policies { Policy, less_obeys, obey_together, obeys }
import ./values { Part, Value, bullet }

// A value to mask, with what all of its earlier masks showed.
pub data Subject { value: Value, policy: Policy, history: History = History {} }

// Whether the earlier masks break the policy by themselves.
pub fn Subject.is_overexposed(self) -> Bool {
  claim result == not obeys(@policy, @value, @history.seen)

  not @policy.allows(@value, @history.seen)
}

// A mask keeps the policy by itself, and together with the earlier masks unless it adds nothing.
pub spec fn is_safe(subject: Subject, shown: Set<Int>) -> Bool {
  obeys(subject.policy, subject.value, shown)
    and (subject.history.surely_seen.has_all(shown)
      or obey_together(subject.policy, subject.value, shown, subject.history.seen))
}

fn Subject.may_show(self, shown: Set<Int>) -> Bool {
  claim result == is_safe(self, shown)

  both = shown.union(@history.seen)
  proof less_obeys(@policy, @value, shown, @history.seen, both, both)
  proof less_obeys(@policy, @value, both, both, shown, @history.seen)
  @policy.allows(@value, shown)
    and (@history.surely_seen.has_all(shown) or @policy.allows(@value, both))
}

pub type Mask { pub readonly subject: Subject, pub readonly shown: Set<Int> }
  claim is_safe(@subject, @shown)

// A mask shows nothing new, or else keeps the policy together with any of the value's positions.
pub spec fn is_safe_after_anything(mask: Mask) -> Bool {
  opaque
  subject = mask.subject
  subject.history.surely_seen.has_all(mask.shown) or every seen: Set<Int> {
    if every at in seen { 0 <= at < subject.value.characters.size } {
      obey_together(subject.policy, subject.value, mask.shown, seen)
    }
  }
}

pub proof fn seeing_all_is_the_worst(mask: Mask) {
  spec subject = mask.subject

  claim if every at in 0..subject.value.characters.size { subject.history.seen.has(at) } {
    is_safe_after_anything(mask)
  }

  prove every seen: Set<Int> {
    if subject.history.seen.has_all(seen)
        and obey_together(subject.policy, subject.value, mask.shown, subject.history.seen) {
      obey_together(subject.policy, subject.value, mask.shown, seen)
    }
  } by {
    less_obeys(subject.policy, subject.value, mask.shown, seen, mask.shown, subject.history.seen)
  }
}

pub spec fn Mask.is_widened_from(self, narrow: Mask) -> Bool {
  identical(@subject, narrow.subject) and @shown.has_all(narrow.shown)
}

// Returns as much of the standard mask as the policy and the earlier masks leave room for.
pub fn Mask.standard(take subject: Subject) -> Mask {
  claim identical(result.subject, old subject)

  repeatable = if subject.is_overexposed() {
    subject.history.surely_seen
  } else {
    subject.history.seen
  }

  var mask = Mask { subject, shown: Set() }
  for part in Part.all {
    wanted = policies.positions(subject.policy.rule(part).standard, subject.value, part)

    // Showing a position again uses no room, so one that doesn't fit mustn't hold those up.
    mask.show_while_safe(wanted.filter(at => repeatable.has(at)))
    mask.show_while_safe(wanted.filter(at => not repeatable.has(at)))
  }

  mask
}

// Shows as many of the positions as it can, from the front. Each try looks at the whole value, so
// it halves its stride and doesn't go one at a time.
fn Mask.show_while_safe(edit self, positions: [Int]) {
  claim identical(@subject, old @subject)

  var done = 0, stride = positions.size
  while stride > 0 {
    decreases positions.size - done + stride

    if stride <= positions.size - done and @show(positions[done..done + stride]) {
      done += stride
    } else {
      stride /= 2
    }
  }
}

// An overexposed value has no room, even for what was seen. It can't show all of that at once, and
// each different choice would draw new characters out of the entries that it's compared with.
pub fn Mask.has_room_for(self, positions: [Int]) -> Bool {
  if positions.is_empty() { return true }

  var together = @shown.union(@subject.history.seen)
  together.extend(positions)
  @subject.policy.allows(@subject.value, together)
}

// Shows all of the positions, or returns false and shows none of them.
pub fn Mask.show(edit self, positions: [Int]) -> Bool {
  claim @is_widened_from(old self)

  wider = @shown.union(Set.of(positions))
  if not @subject.may_show(wider) { return false }
  @shown = wider
  true
}

pub fn Mask.hide(edit self, positions: [Int]) {
  claim identical(@subject, old @subject)

  @shown.remove_all(Set.of(positions))
  proof less_obeys(@subject.policy, @subject.value, @shown, @shown, old @shown, old @shown)
  proof less_obeys(
    @subject.policy,
    @subject.value,
    @shown,
    @subject.history.seen,
    old @shown,
    @subject.history.seen,
  )
}

// Returns the value's characters, with a bullet for each one that's hidden.
pub fn Mask.characters(self) -> List<Text> {
  claim result.size == @subject.value.characters.size
  claim every at, character in @subject.value.characters {
    result[at] == if @shown.has(at) { character } else { bullet }
  }

  List<Text>.filled_by(@subject.value.size(), at => {
    if @shown.has(at) { @subject.value.characters[at] } else { bullet }
  })
}
