// Chooses what to show where standard masks collide. Nothing here can break a policy, since a Mask
// refuses to show too much.
//
// Breaking one tie can use up the room that another needs, and the best choice can take exponential
// time to find. So a greedy pass finds a good answer, and a bounded search looks for a better one.
//
// Details use no room, so characters are only shown for the ties that no detail can break.

import graph { UnionFind }
import ./captions { Caption }
import ./collisions { Clue, Pair, collide }
import ./masking { Mask }

// Widens standard masks and their captions to tell them apart. A mask has a caption for each set of
// details that its value is listed with. Returns false if some group ran out of steps, and so might
// have a better answer.
pub fn tell_apart(edit masks: List<Mask>, edit listed: List<Caption>, max_steps: Size) -> Bool {
  claim masks.size == old masks.size
  claim every at, mask in masks { mask.is_widened_from((old masks)[at]) }

  var is_optimal = true
  for members in groups_where(listed, (a, b) => are_linked(masks, a, b)) {
    var (owners, group) = Group.of(masks, listed, members)
    if not group.solve(max_steps) { is_optimal = false }
    for at, index in owners {
      if not masks[index].show(group.extras(at)) {
        panic("a mask has room for what its copy shows")
      }
    }

    for at, index in members { listed[index].show(group.captions[at].shown) }
  }

  is_optimal
}

// Returns the groups of two or more captions that are linked, directly or through others.
fn groups_where(listed: [Caption], is_link: fn(Caption, Caption) -> Bool) -> List<List<Int>> {
  var groups = UnionFind.new()
  for first, a in listed {
    for second in first + 1..listed.size {
      // Looking for a link is slow, and a crowd needs few of them.
      if groups.find(first) == groups.find(second) { continue }
      if is_link(a, listed[second]) { _ = groups.union(first, second) }
    }
  }

  roots = groups.labels(listed.size)
  List<Int>
    .filled_by(listed.size, index => index)
    .group_by(index => roots[index])
    .values()
    .filter(members => members.size > 1)
}

// Whether what one caption shows can bear on the other. A tie that can't be broken is no link, so
// each group is as small a problem as it can be, and has steps of its own.
fn are_linked(masks: [Mask], a: Caption, b: Caption) -> Bool {
  if a.mask == b.mask { return true }
  look_alike(masks, a, b)
    and (not captions.clues(a, b).is_empty() or has_usable_clue(masks[a.mask], masks[b.mask]))
}

fn are_linked_by_characters(masks: [Mask], a: Caption, b: Caption) -> Bool {
  a.mask == b.mask or (captions.clues(a, b).is_empty() and are_linked(masks, a, b))
}

fn pairs_where(listed: [Caption], is_wanted: fn(Caption, Caption) -> Bool) -> List<Pair> {
  var pairs = List<Pair>()
  for first in 0..listed.size {
    for second in first + 1..listed.size {
      if is_wanted(listed[first], listed[second]) { pairs.push(Pair { first, second }) }
    }
  }

  pairs
}

fn look_alike(masks: [Mask], a: Caption, b: Caption) -> Bool {
  collide(masks[a.mask], masks[b.mask]) and not captions.differ(a, b)
}

// `pairs` has the collisions between standard masks that leave a tie whatever details show, and
// that the policy leaves room to break.
type Group {
  masks: List<Mask>,
  standard: List<Set<Int>>,
  caption_counts: List<Int>,  // For each mask, the number of times that its characters count.
  pairs: List<Pair>,
  tie_counts: List<Int>,  // For each of `pairs`, the number of ties that it stands for.
  captions: List<Caption>,
  detail_pairs: List<Pair>,  // The ties between captions that an extra detail can break.
}

// Returns the indexes of the masks that some of the captions go with, and a group of just those.
fn Group.of(masks: [Mask], listed: [Caption], members: [Int]) -> (List<Size>, Group) {
  owners = Set.of(members.map(index => listed[index].mask)).keys()
  renumbered = members.map(index => {
    Caption { ..listed[index], mask: owners.find(listed[index].mask) else panic("it's listed") }
  })

  (owners, Group.new(owners.map(index => masks[index]), renumbered))
}

fn Group.new(take masks: List<Mask>, take listed: List<Caption>) -> Group {
  var ties = Map<Pair, Int>(), detail_pairs = List<Pair>()
  for pair in pairs_where(listed, (a, b) => look_alike(masks, a, b)) {
    a = listed[pair.first]
    b = listed[pair.second]
    if not captions.clues(a, b).is_empty() {
      detail_pairs.push(pair)
    } else if a.mask != b.mask {
      ties.increment(Pair { first: min(a.mask, b.mask), second: max(a.mask, b.mask) })
    }
  }

  ties.retain((pair, _) => has_usable_clue(masks[pair.first], masks[pair.second]))
  standard = masks.map(mask => mask.shown)
  var caption_counts = List.filled(masks.size, 0)
  for caption in listed { caption_counts[caption.mask] += 1 }
  Group {
    masks,
    standard,
    caption_counts,
    pairs: ties.keys(),
    tie_counts: ties.values(),
    captions: listed,
    detail_pairs,
  }
}

// Returns whether the search finished.
fn Group.solve(edit self, max_steps: Size) -> Bool {
  start = copy self
  var steps = Steps { left: max_steps }
  if @detail_pairs.is_empty() {
    @choose_characters(edit steps)
  } else {
    @choose_characters_in_parts(edit steps)
  }

  // Characters have had the first use of the steps, since they can't be taken back. Another choice
  // of them that's as good may need fewer details, so those are searched again along with the
  // details.
  @show_details()
  if @cost().details > 0 {
    @improve(start, edit steps, is_choosing_details: true)
    if steps.have_run_out { @hide_unneeded_details() }
  }

  not steps.have_run_out
}

// A link by details has no bearing on characters. Searched apart, the parts' steps add up, where
// together they would multiply.
fn Group.choose_characters_in_parts(edit self, edit steps: Steps) {
  for members in groups_where(@captions, (a, b) => are_linked_by_characters(@masks, a, b)) {
    var (owners, part) = Group.of(@masks, @captions, members)
    part.choose_characters(edit steps)
    for at, index in owners { @masks[index] = part.masks[at] }
  }
}

fn Group.choose_characters(edit self, edit steps: Steps) {
  start = copy self
  @show_what_was_seen()
  @settle()
  @improve(start, edit steps)
  if steps.have_run_out { @settle() }
}

// Searches from the standard masks in `start`, and takes any answer that's better than its own.
fn Group.improve(
  edit self,
  take start: Group,
  edit steps: Steps,
  is_choosing_details: Bool = false,
) {
  var search = Search {
    group: start,
    best: @masks,
    best_captions: @captions,
    best_cost: @cost(),
    steps,
    is_choosing_details,
  }

  search.explore(0, Cost {})
  @masks = search.best
  @captions = search.best_captions
  steps = search.steps
}

// Starting from here means that a second call, given the first one's labels, has nothing to add.
fn Group.show_what_was_seen(edit self) {
  for edit mask in @masks {
    _ = mask.show(mask.subject.seen.keys())  // Only an overexposed value refuses.
  }
}

// Goes on until no tie can be broken by showing more, and nothing can be hidden without making one.
// It ends because each round leaves fewer ties.
fn Group.settle(edit self) {
  @hide_unneeded()
  while @break_ties() { @hide_unneeded() }
}

// Returns whether it broke any.
fn Group.break_ties(edit self) -> Bool {
  var has_broken = false
  for at in 0..@pairs.size {
    pair = @pairs[at]
    if not @is_tied(pair) { continue }

    choices = @choices(pair)
    @show(pair, choices.first() else continue)
    has_broken = true
  }

  has_broken
}

fn Group.hide_unneeded(edit self) {
  var told_from = List.filled(@masks.size, List<Size>())
  for pair in @pairs {
    if @is_tied(pair) { continue }
    told_from[pair.first].push(pair.second)
    told_from[pair.second].push(pair.first)
  }

  for index, others in told_from {
    // Positions that nobody has seen get the first chance to stay hidden.
    in_order = @extras(index).sorted_by(at => @masks[index].subject.seen.has(at))
    for at in in_order {
      @masks[index].hide([at])
      if others.any(other => collide(@masks[index], @masks[other])) {
        if not @masks[index].show([at]) { panic("a mask has room for what it just hid") }
      }
    }
  }
}

// Breaks the ties that the characters have left to details, with none that it could do without.
fn Group.show_details(edit self) {
  for at in 0..@detail_pairs.size {
    pair = @detail_pairs[at]
    if @needs_detail(pair) { @show_detail(pair, @detail_choices(pair)[0]) }
  }

  @hide_unneeded_details()
}

fn Group.hide_unneeded_details(edit self) {
  var told_by = List.filled(@captions.size, List<Pair>())
  for pair in @detail_pairs {
    told_by[pair.first].push(pair)
    told_by[pair.second].push(pair)
  }

  for index, pairs in told_by {
    for place in reverse @captions[index].shown.sorted() {
      @captions[index].hide([place])
      if pairs.any(pair => @needs_detail(pair)) { @captions[index].show([place]) }
    }
  }
}

fn Group.needs_detail(self, pair: Pair) -> Bool {
  look_alike(@masks, @captions[pair.first], @captions[pair.second])
}

fn Group.show_detail(edit self, pair: Pair, clue: Clue) {
  @captions[pair.first].show(clue.first)
  @captions[pair.second].show(clue.second)
}

// Returns the clues for one of `detail_pairs`, cheapest first. There's at least one.
fn Group.detail_choices(self, pair: Pair) -> List<Clue> {
  captions.clues(@captions[pair.first], @captions[pair.second])
    .sorted_by(clue => cost_of_details(clue.first + clue.second))
}

// What a mask shows beyond its standard one.
fn Group.extras(self, index: Size) -> List<Int> {
  @masks[index].shown.difference(@standard[index]).keys()
}

fn Group.is_tied(self, pair: Pair) -> Bool { collide(@masks[pair.first], @masks[pair.second]) }

fn Group.show(edit self, pair: Pair, clue: Clue) {
  if not (@masks[pair.first].show(clue.first) and @masks[pair.second].show(clue.second)) {
    panic("both masks have room for a usable clue")
  }
}

// A branch-and-bound search, which tries each clue for each tie in turn.
type Search {
  group: Group,
  best: List<Mask>,
  best_captions: List<Caption>,
  best_cost: Cost,
  steps: Steps,
  is_choosing_details: Bool,
}

// The pairs before `from` have been dealt with, at a cost of `spent`. This leaves the group's masks
// as it found them.
// allow(may-not-terminate): each level starts at a later pair, and uses up a step.
fn Search.explore(edit self, from: Size, spent: Cost) {
  var cost = spent
  for at in from..@group.pairs.size {
    if cost >= @best_cost or not @steps.spend_one() { return }

    pair = @group.pairs[at]
    if not @group.is_tied(pair) { continue }

    for clue in @group.choices(pair) {
      total = cost.plus(@group.clue_cost(pair, clue))
      if total >= @best_cost { break }

      @group.show(pair, clue)
      @explore(at + 1, total)
      @group.hide(pair, clue)
    }

    // Giving this pair up may leave room to break several others.
    cost.ties += @group.tie_counts[at]
  }

  if cost >= @best_cost { return }
  if @is_choosing_details { @explore_details(0, cost) } else { @keep(cost) }
}

// The same for `detail_pairs`, once the characters are chosen. None of these is worth giving up.
// allow(may-not-terminate): each level starts at a later pair, and uses up a step.
fn Search.explore_details(edit self, from: Size, spent: Cost) {
  for at in from..@group.detail_pairs.size {
    if not @steps.spend_one() { return }

    pair = @group.detail_pairs[at]
    if not @group.needs_detail(pair) { continue }

    for clue in @group.detail_choices(pair) {
      total = spent.plus(cost_of_details(clue.first + clue.second))
      if total >= @best_cost { break }

      @group.show_detail(pair, clue)
      @explore_details(at + 1, total)
      @group.hide_detail(pair, clue)
    }

    return
  }

  @keep(spent)
}

fn Search.keep(edit self, cost: Cost) {
  @best = @group.masks
  @best_captions = @group.captions
  @best_cost = cost
}

data Steps { left: Size, have_run_out: Bool = false }

// Returns false if there was none left.
fn Steps.spend_one(edit self) -> Bool {
  if @left == 0 { @have_run_out = true } else { @left -= 1 }
  not @have_run_out
}

fn Group.hide(edit self, pair: Pair, clue: Clue) {
  @masks[pair.first].hide(clue.first)
  @masks[pair.second].hide(clue.second)
}

fn Group.hide_detail(edit self, pair: Pair, clue: Clue) {
  @captions[pair.first].hide(clue.first)
  @captions[pair.second].hide(clue.second)
}

fn is_usable(clue: Clue, a: Mask, b: Mask) -> Bool {
  a.has_room_for(clue.first) and b.has_room_for(clue.second)
}

fn has_usable_clue(a: Mask, b: Mask) -> Bool {
  collisions.clues(a, b).any(clue => is_usable(clue, a, b))
}

// Returns the pair's usable clues, cheapest first.
fn Group.choices(self, pair: Pair) -> List<Clue> {
  a = @masks[pair.first]
  b = @masks[pair.second]
  var found = collisions.clues(a, b)
  found.retain(clue => is_usable(clue, a, b))
  found.sort_by(clue => @clue_cost(pair, clue))
  found
}

// Costs compare by these fields in order. A character that's shown for the first time can never be
// taken back, so it matters more than one that's shown again.
data Cost { ties: Int = 0, newly_shown: Int = 0, shown: Int = 0, details: Int = 0, places: Int = 0 }

Cost is Ordered

fn Cost.plus(self, other: Cost) -> Cost {
  Cost {
    ties: @ties + other.ties,
    newly_shown: @newly_shown + other.newly_shown,
    shown: @shown + other.shown,
    details: @details + other.details,
    places: @places + other.places,
  }
}

fn Group.cost(self) -> Cost {
  var total = Cost {}
  for at, pair in @pairs {
    if @is_tied(pair) { total.ties += @tie_counts[at] }
  }

  for index in 0..@masks.size { total = total.plus(@cost_to_show(index, @extras(index))) }
  for caption in @captions { total = total.plus(cost_of_details(caption.shown)) }
  total
}

fn Group.clue_cost(self, pair: Pair, clue: Clue) -> Cost {
  @cost_to_show(pair.first, clue.first).plus(@cost_to_show(pair.second, clue.second))
}

fn Group.cost_to_show(self, index: Size, positions: [Int]) -> Cost {
  new_count = positions.count(at => not @masks[index].subject.seen.has(at))
  Cost {
    newly_shown: new_count * @caption_counts[index],
    shown: positions.size * @caption_counts[index],
  }
}

fn cost_of_details(places: [Int]) -> Cost { Cost { details: places.size, places: places.sum() } }
