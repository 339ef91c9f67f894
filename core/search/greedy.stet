// Finds a good answer without using any steps. It leaves no tie that showing more would break, and
// nothing shown that could be hidden.

import ../collisions { collide }
import ./costs
import ./groups { CaptionTie, Group }

// The greedy pass starts from all that earlier masks showed, and hides what it can do without. So
// labels that are passed back are already its answer. This start also decides between equally good
// labels, since the search only takes a better one: of two seen characters that would each do, the
// first is hidden and the later one stays.
pub fn show_what_was_seen(edit group: Group) {
  for edit member in group.members {
    // Only an overexposed value refuses.
    _ = member.mask.show(member.mask.subject.history.seen.keys())
  }
}

// Goes on until no tie can be broken by showing more, and nothing can be hidden without making one.
// It ends because each round leaves fewer ties.
pub fn settle(edit group: Group) {
  hide_unneeded(edit group)
  while break_ties(edit group) { hide_unneeded(edit group) }
}

// Returns whether it broke any.
fn break_ties(edit group: Group) -> Bool {
  var has_broken = false
  for at in 0..group.mask_ties.size {
    tie = group.mask_ties[at]
    if not group.is_tied(tie) { continue }

    choices = costs.cheapest_clues(group, tie)
    group.show(tie, choices.first() else continue)
    has_broken = true
  }

  has_broken
}

fn hide_unneeded(edit group: Group) {
  var told_from = List.filled(group.members.size, List<Size>())
  for tie in group.mask_ties {
    if group.is_tied(tie) { continue }
    told_from[tie.first].push(tie.second)
    told_from[tie.second].push(tie.first)
  }

  for index, others in told_from {
    // Positions that nobody has seen get the first chance to stay hidden.
    in_order = group.members[index].extras()
      .sorted_by(at => group.members[index].mask.subject.history.seen.has(at))
    for at in in_order {
      group.members[index].mask.hide([at])
      if others.any(other => collide(group.members[index].mask, group.members[other].mask)) {
        if not group.members[index].mask.show([at]) {
          panic("a mask has room for what it just hid")
        }
      }
    }
  }
}

// Breaks the ties that the characters have left to details, with none that it could do without.
pub fn show_details(edit group: Group) {
  for at in 0..group.caption_ties.size {
    tie = group.caption_ties[at]
    if group.is_caption_tied(tie) {
      group.show_detail(tie, costs.cheapest_detail_clues(group, tie)[0])
    }
  }

  hide_unneeded_details(edit group)
}

pub fn hide_unneeded_details(edit group: Group) {
  var told_by = List.filled(group.captions.size, List<CaptionTie>())
  for tie in group.caption_ties {
    told_by[tie.first].push(tie)
    told_by[tie.second].push(tie)
  }

  for index, ties in told_by {
    for place in reverse group.captions[index].shown.sorted() {
      group.captions[index].hide([place])
      if ties.any(tie => group.is_caption_tied(tie)) { group.captions[index].show([place]) }
    }
  }
}
