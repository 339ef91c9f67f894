// Adds up what a value's earlier masks have shown.

import ./earlier
import ./phones { Home }
import ./texts
import ./values { Value }

// `seen` has every position that the masks may have shown, and `surely_seen` leaves out those that
// are in doubt.
pub data History { seen: Set<Int> = Set(), surely_seen: Set<Int> = Set() }

// Adds what these masks of a value showed, and returns the indexes of those that can't be read.
pub fn History.add_masks(edit self, masks: [Text], value: Value, home: Home?) -> List<Size> {
  claim every at: Int {
    @seen.has(at) == ((old @seen).has(at) or have_shown(masks, value, at, home))
  }

  claim every at: Int {
    @surely_seen.has(at)
      == ((old @surely_seen).has(at) or have_surely_shown(masks, value, at, home))
  }

  claim are_unreadable(result, masks, value, home)

  var unreadable = List<Size>()
  for index, text in masks {
    invariant every at: Int {
      @seen.has(at)
        == ((old @seen).has(at) or any before in 0..index {
          earlier.positions_shown(value, masks[before], home) is some(own) and own.has(at)
        })
    }

    invariant every at: Int {
      @surely_seen.has(at)
        == ((old @surely_seen).has(at) or any before in 0..index {
          earlier.positions_shown(value, masks[before], home) is some(own)
            and earlier.sure_among(own, value, masks[before], home).has(at)
        })
    }

    invariant every at in 1..unreadable.size { unreadable[at - 1] < unreadable[at] }
    invariant every at in unreadable { at < index }
    invariant every at: Size {
      unreadable.has(at) == (at < index and earlier.positions_shown(value, masks[at], home) is none)
    }

    if earlier.positions_shown(value, text, home) is some(found) {
      @seen.extend(found)
      @surely_seen.extend(earlier.sure_among(found, value, text, home))
    } else {
      unreadable.push(index)
    }
  }

  // Someone saw those masks, even if we can't read them, and any guess could count too little.
  is_in_doubt = unreadable.any(index => not texts.tidy(masks[index]).is_empty())
  prove is_in_doubt == may_have_shown_anything(masks, value, home)
  if is_in_doubt { @seen.extend(every_position(value)) }
  unreadable
}

fn every_position(value: Value) -> List<Int> {
  claim every at: Int { result.has(at) == (0 <= at < value.characters.size) }

  var all = List<Int>()
  for at in 0..value.size() { all.push(at) }
  all
}

pub fn History.add_all(edit self, other: History) {
  // Most values are listed once, and a set is faster to copy than to build again.
  if @seen.is_empty() and @surely_seen.is_empty() {
    self = other
    return
  }

  @seen.add_all(other.seen)
  @surely_seen.add_all(other.surely_seen)
}

pub spec fn have_shown(masks: [Text], value: Value, at: Int, home: Home?) -> Bool {
  opaque
  (any text in masks {
    earlier.positions_shown(value, text, home) is some(found) and found.has(at)
  }) or (may_have_shown_anything(masks, value, home) and 0 <= at < value.characters.size)
}

pub spec fn have_surely_shown(masks: [Text], value: Value, at: Int, home: Home?) -> Bool {
  opaque
  any text in masks {
    earlier.positions_shown(value, text, home) is some(found)
      and earlier.sure_among(found, value, text, home).has(at)
  }
}

// One of the masks can't be read, and isn't blank.
pub spec fn may_have_shown_anything(masks: [Text], value: Value, home: Home?) -> Bool {
  any text in masks {
    earlier.positions_shown(value, text, home) is none and texts.tidy(text) != ""
  }
}

// These are the indexes of just those masks that can't be read, in rising order.
pub spec fn are_unreadable(indexes: [Size], masks: [Text], value: Value, home: Home?) -> Bool {
  opaque
  (every at in 1..indexes.size { indexes[at - 1] < indexes[at] }) and every at: Size {
    indexes.has(at) == (at < masks.size and earlier.positions_shown(value, masks[at], home) is none)
  }
}
