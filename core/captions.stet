// A caption is the details beside a mask, as the search sees them.

import ./collisions { Clue, collide }
import ./details { Detail, Screened }
import ./masking { Mask }

// Its texts are folded, so entries that count as one have equal captions.
pub data Caption {
  mask: Size,  // The index of the mask that it goes with.
  standard: List<Detail>,
  extra: List<Text?>,     // By place in the policy's list.
  shown: List<Int> = [],  // The places of the extra details that it shows.
}

pub fn Caption.new(mask: Size, screened: Screened) -> Caption {
  policy = screened.policy
  var caption = Caption { mask, standard: [], extra: List.filled(policy.extra.size, none) }
  for detail in details.folded(screened.usable) {
    if policy.extra_place(detail.name) is some(place) {
      caption.extra[place] = detail.text
    } else {
      caption.standard.push(detail)
    }
  }

  caption
}

pub fn Caption.show(edit self, places: [Int]) { @shown.extend(places) }

pub fn Caption.hide(edit self, places: [Int]) { @shown.retain(place => not places.has(place)) }

// Whether nothing that two entries show so far tells them apart.
pub fn are_tied(a: Caption, a_mask: Mask, b: Caption, b_mask: Mask) -> Bool {
  collide(a_mask, b_mask) and not differ(a, b)
}

// Whether what two captions of one kind show tells them apart.
fn differ(a: Caption, b: Caption) -> Bool {
  details.differ(a.standard, b.standard)
    or a.shown.any(place => b.shown.has(place) and extras_differ(a, b, place))
}

// Returns every way to tell two captions of one kind apart by an extra detail. These clues hold
// places, and there's always room for them.
pub fn clues(a: Caption, b: Caption) -> List<Clue> {
  var found = List<Clue>()
  for place in 0..a.extra.size {
    if extras_differ(a, b, place) {
      found.push(Clue { first: a.still_hidden(place), second: b.still_hidden(place) })
    }
  }

  found
}

fn extras_differ(a: Caption, b: Caption, place: Int) -> Bool {
  a.extra[place] is some(one) and b.extra[place] is some(other) and one != other
}

fn Caption.still_hidden(self, place: Int) -> List<Int> {
  if @shown.has(place) { [] } else { [place] }
}
