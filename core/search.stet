// Chooses what to show where standard masks collide. Nothing here can break a policy, since a Mask
// refuses to show too much.

import graph { Graph }
import ./collisions { Clue, Pair, collide }
import ./masking { Mask }

// Widens standard masks to tell them apart.
pub fn tell_apart(edit masks: List<Mask>) {
  for members in colliding_groups(masks) {
    var group = Group.new(members.map(index => masks[index]))
    group.show_what_was_seen()
    group.settle()
    for at, index in members { masks[index] = group.masks[at] }
  }
}

// What one group shows has no bearing on another, so each is a smaller problem of its own.
fn colliding_groups(masks: [Mask]) -> List<List<Int>> {
  edges = collisions.among(masks).map(pair => (Int(pair.first), Int(pair.second)))
  links = Graph.from_edges(masks.size, edges) else panic("a pair holds indexes of masks")
  links.connected_components()
    .to_lists()
    .filter(members => members.size > 1)
    .map(members => members.sorted())
}

// `pairs` has the collisions between standard masks that the policy leaves room to break.
type Group { masks: List<Mask>, standard: List<Set<Int>>, pairs: List<Pair> }

fn Group.new(take masks: List<Mask>) -> Group {
  var pairs = collisions.among(masks)
  pairs.retain(pair => not usable_clues(masks[pair.first], masks[pair.second]).is_empty())
  standard = masks.map(mask => mask.shown)
  Group { masks, standard, pairs }
}

// Starting from here means that a second call, given the first one's labels, has nothing to add.
fn Group.show_what_was_seen(edit self) {
  for edit mask in @masks {
    _ = mask.show(mask.subject.seen.keys())  // Only an overexposed value refuses.
  }
}

// Goes on until no tie can be broken by showing more, and nothing can be hidden without making one.
// It ends because each round leaves fewer ties.
fn Group.settle(edit self) {
  @hide_unneeded()
  while @break_ties() { @hide_unneeded() }
}

// Returns whether it broke any.
fn Group.break_ties(edit self) -> Bool {
  var has_broken = false
  for at in 0..@pairs.size {
    pair = @pairs[at]
    if not @is_tied(pair) { continue }

    choices = usable_clues(@masks[pair.first], @masks[pair.second])
    @show(pair, choices.first() else continue)
    has_broken = true
  }

  has_broken
}

fn Group.hide_unneeded(edit self) {
  var told_from = List.filled(@masks.size, List<Size>())
  for pair in @pairs {
    if @is_tied(pair) { continue }
    told_from[pair.first].push(pair.second)
    told_from[pair.second].push(pair.first)
  }

  for index, others in told_from {
    // Positions that nobody has seen get the first chance to stay hidden.
    extras = @masks[index].shown.difference(@standard[index]).keys()
    in_order = extras.sorted_by(at => @masks[index].subject.seen.has(at))
    for at in in_order {
      @masks[index].hide([at])
      if others.any(other => collide(@masks[index], @masks[other])) {
        if not @masks[index].show([at]) { panic("a mask has room for what it just hid") }
      }
    }
  }
}

fn Group.is_tied(self, pair: Pair) -> Bool { collide(@masks[pair.first], @masks[pair.second]) }

fn Group.show(edit self, pair: Pair, clue: Clue) {
  if not (@masks[pair.first].show(clue.first) and @masks[pair.second].show(clue.second)) {
    panic("both masks have room for a usable clue")
  }
}

// Returns the clues that both masks have room for, cheapest first.
fn usable_clues(a: Mask, b: Mask) -> List<Clue> {
  var found = collisions.clues(a, b)
  found.retain(clue => a.has_room_for(clue.first) and b.has_room_for(clue.second))
  found.sort_by(clue => clue_cost(a, b, clue))
  found
}

// Costs compare by these fields in order. A character that's shown for the first time can never be
// taken back, so it matters more than one that's shown again.
data Cost { ties: Int = 0, newly_shown: Int = 0, shown: Int = 0 }

Cost is Ordered

fn Cost.plus(self, other: Cost) -> Cost {
  Cost {
    ties: @ties + other.ties,
    newly_shown: @newly_shown + other.newly_shown,
    shown: @shown + other.shown,
  }
}

fn clue_cost(a: Mask, b: Mask, clue: Clue) -> Cost {
  cost_to_show(a, clue.first).plus(cost_to_show(b, clue.second))
}

fn cost_to_show(mask: Mask, positions: [Int]) -> Cost {
  Cost { newly_shown: positions.count(at => not mask.subject.seen.has(at)), shown: positions.size }
}
