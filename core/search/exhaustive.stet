// Looks for the best answer, by a branch-and-bound search that tries each clue for each tie in
// turn. It stops when it runs out of steps.

import ../captions { Caption }
import ./costs { Cost }
import ./groups { Group, Member }

pub data Steps { left: Size, have_run_out: Bool = false }

// Returns false if there was none left.
fn Steps.spend_one(edit self) -> Bool {
  if @left == 0 { @have_run_out = true } else { @left -= 1 }
  not @have_run_out
}

// Searches from the standard masks, and changes the group only for a strictly better answer.
pub fn improve(edit group: Group, edit steps: Steps) {
  var search = Search { best: Answer.of(group, costs.of_group(group)), steps }
  group.hide_extras()
  search.explore(edit group, 0, Cost {})
  group.members = search.best.members
  group.captions = search.best.captions
  steps = search.steps
}

type Search { best: Answer, steps: Steps }

data Answer { members: List<Member>, captions: List<Caption>, cost: Cost }

fn Answer.of(group: Group, cost: Cost) -> Answer {
  Answer { members: group.members, captions: group.captions, cost }
}

// The ties before `from` have been dealt with, at a cost of `spent`. This leaves the group as
// it found it.
// allow(may-not-terminate): each level starts at a later tie, and uses up a step.
fn Search.explore(edit self, edit group: Group, from: Size, spent: Cost) {
  var cost = spent
  for at in from..group.mask_ties.size {
    if cost >= @best.cost or not @steps.spend_one() { return }

    tie = group.mask_ties[at]
    if not group.is_tied(tie) { continue }

    for clue in costs.cheapest_clues(group, tie) {
      total = cost.plus(costs.of_clue(group, tie, clue))
      if total >= @best.cost { break }

      group.show(tie, clue)
      @explore(edit group, at + 1, total)
      group.hide(tie, clue)
    }

    // Giving this tie up may leave room to break several others.
    cost.ties += tie.count
  }

  if cost < @best.cost { @explore_details(edit group, 0, cost) }
}

// The same for the caption ties, once the characters are chosen. None of these is worth giving up.
// allow(may-not-terminate): each level starts at a later tie, and uses up a step.
fn Search.explore_details(edit self, edit group: Group, from: Size, spent: Cost) {
  for at in from..group.caption_ties.size {
    if not @steps.spend_one() { return }

    tie = group.caption_ties[at]
    if not group.is_caption_tied(tie) { continue }

    for clue in costs.cheapest_detail_clues(group, tie) {
      total = spent.plus(costs.of_details(clue.first + clue.second))
      if total >= @best.cost { break }

      group.show_detail(tie, clue)
      @explore_details(edit group, at + 1, total)
      group.hide_detail(tie, clue)
    }

    return
  }

  @best = Answer.of(group, spent)
}
