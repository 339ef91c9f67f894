// Chooses what to show where standard masks collide. Nothing here can break a policy, since a Mask
// refuses to show too much.
//
// Breaking one tie can use up the room that another needs, and the best choice can take exponential
// time to find. So a greedy pass finds a good answer, and a bounded search looks for a better one.
//
// Details use no room, so characters are only shown for the ties that no detail can break.

import graph { UnionFind }
import ./captions { Caption }
import ./masking { Mask }
import ./search/exhaustive { Steps }
import ./search/greedy
import ./search/groups { Group, Member }

// Widens standard masks and their captions to tell them apart. A mask has a caption for each set of
// details that its value is listed with. Returns false if some group ran out of steps, and so might
// have a better answer.
pub fn widen(edit masks: List<Mask>, edit all_captions: List<Caption>, max_steps: Size) -> Bool {
  claim masks.size == old masks.size
  claim every at, mask in masks { mask.is_widened_from((old masks)[at]) }

  var is_optimal = true
  for indexes in linked_captions(masks, all_captions) {
    var group = Group.of(masks, all_captions, indexes)
    if not solve(edit group, max_steps) { is_optimal = false }
    for member in group.members {
      if not masks[member.origin].show(member.extras()) {
        panic("a mask has room for what its copy shows")
      }
    }

    for at, index in indexes { all_captions[index].show(group.captions[at].shown) }
  }

  is_optimal
}

// Returns the indexes of each set of two or more captions that are linked, directly or through
// others.
fn linked_captions(masks: [Mask], all_captions: [Caption]) -> List<List<Int>> {
  var links = UnionFind.new()
  for first, a in all_captions {
    for second in first + 1..all_captions.size {
      // Looking for a link is slow, and a crowd needs few of them.
      if links.find(first) == links.find(second) { continue }
      if are_linked(masks, a, all_captions[second]) { _ = links.union(first, second) }
    }
  }

  roots = links.labels(all_captions.size)
  List<Int>
    .filled_by(all_captions.size, index => index)
    .group_by(index => roots[index])
    .values()
    .filter(indexes => indexes.size > 1)
}

// Whether what one caption shows can bear on the other. A tie that can't be broken is no link, so
// each group is as small a problem as it can be, and has steps of its own.
fn are_linked(masks: [Mask], a: Caption, b: Caption) -> Bool {
  if a.mask == b.mask { return true }
  captions.are_tied(a, masks[a.mask], b, masks[b.mask])
    and (not captions.clues(a, b).is_empty()
      or groups.can_be_told_apart(masks[a.mask], masks[b.mask]))
}

// Returns whether the search finished.
fn solve(edit group: Group, max_steps: Size) -> Bool {
  // Characters have the first use of the steps, since they can't be taken back. A link by details
  // has no bearing on them. Searched apart, the parts' steps add up, where together they would
  // multiply.
  var steps = Steps { left: max_steps }
  for part in take group.parts() {
    for member in take choose_characters(part, edit steps) {
      group.members[member.origin].mask = member.mask
    }
  }

  choose_details(edit group, edit steps)
  not steps.have_run_out
}

fn choose_characters(take part: Group, edit steps: Steps) -> List<Member> {
  greedy.show_what_was_seen(edit part)
  greedy.settle(edit part)
  exhaustive.improve(edit part, edit steps)
  if steps.have_run_out { greedy.settle(edit part) }
  part.members
}

fn choose_details(edit group: Group, edit steps: Steps) {
  greedy.show_details(edit group)
  if group.captions.all(caption => caption.shown.is_empty()) { return }

  // Another choice of characters that's as good may need fewer details, so this searches both.
  exhaustive.improve(edit group, edit steps)
  if steps.have_run_out { greedy.hide_unneeded_details(edit group) }
}
