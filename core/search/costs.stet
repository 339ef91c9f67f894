// Says which of two answers is better, and so which clues to try first.

import ../captions
import ../collisions { Clue }
import ./groups { CaptionTie, Group, MaskTie, Member }

// Costs compare by these fields in order. A character that's shown for the first time can never be
// taken back, so it matters more than one that's shown again.
pub data Cost {
  ties: Int = 0,
  newly_shown: Int = 0,
  shown: Int = 0,
  details: Int = 0,
  places: Int = 0,
}

pub Cost is Ordered

pub fn Cost.plus(self, other: Cost) -> Cost {
  Cost {
    ties: @ties + other.ties,
    newly_shown: @newly_shown + other.newly_shown,
    shown: @shown + other.shown,
    details: @details + other.details,
    places: @places + other.places,
  }
}

pub fn of_group(group: Group) -> Cost {
  var total = Cost {}
  for tie in group.mask_ties {
    if group.is_tied(tie) { total.ties += tie.count }
  }

  for member in group.members { total = total.plus(of_positions(member, member.extras())) }
  for caption in group.captions { total = total.plus(of_details(caption.shown)) }
  total
}

pub fn of_clue(group: Group, tie: MaskTie, clue: Clue) -> Cost {
  of_positions(group.members[tie.first], clue.first)
    .plus(of_positions(group.members[tie.second], clue.second))
}

pub fn of_details(places: [Int]) -> Cost { Cost { details: places.size, places: places.sum() } }

fn of_positions(member: Member, positions: [Int]) -> Cost {
  new_count = positions.count(at => not member.mask.subject.history.seen.has(at))
  Cost {
    newly_shown: new_count * member.caption_count,
    shown: positions.size * member.caption_count,
  }
}

// Returns the clues that both masks have room for, cheapest first.
pub fn cheapest_clues(group: Group, tie: MaskTie) -> List<Clue> {
  a = group.members[tie.first].mask
  b = group.members[tie.second].mask
  var found = collisions.clues(a, b)
  found.retain(clue => groups.have_room_for(a, b, clue))
  found.sort_by(clue => of_clue(group, tie, clue))
  found
}

// Returns the tie's clues, cheapest first. There's at least one.
pub fn cheapest_detail_clues(group: Group, tie: CaptionTie) -> List<Clue> {
  captions.clues(group.captions[tie.first], group.captions[tie.second])
    .sorted_by(clue => of_details(clue.first + clue.second))
}
