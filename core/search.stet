// Chooses what to show where standard masks collide. Nothing here can break a policy, since a Mask
// refuses to show too much.
//
// Breaking one tie can use up the room that another needs, and the best choice can take exponential
// time to find. So a greedy pass finds a good answer, and a bounded search looks for a better one.
//
// Details use no room, so characters are only shown for the ties that no detail can break.

import graph { UnionFind }
import ./captions { Caption }
import ./collisions { Clue, collide }
import ./masking { Mask }

// Widens standard masks and their captions to tell them apart. A mask has a caption for each set of
// details that its value is listed with. Returns false if some group ran out of steps, and so might
// have a better answer.
pub fn widen(edit masks: List<Mask>, edit all_captions: List<Caption>, max_steps: Size) -> Bool {
  claim masks.size == old masks.size
  claim every at, mask in masks { mask.is_widened_from((old masks)[at]) }

  var is_optimal = true
  for indexes in linked_captions(masks, all_captions) {
    var group = Group.of(masks, all_captions, indexes)
    if not group.solve(max_steps) { is_optimal = false }
    for member in group.members {
      if not masks[member.origin].show(member.extras()) {
        panic("a mask has room for what its copy shows")
      }
    }

    for at, index in indexes { all_captions[index].show(group.captions[at].shown) }
  }

  is_optimal
}

// Returns the indexes of each set of two or more captions that are linked, directly or through
// others.
fn linked_captions(masks: [Mask], all_captions: [Caption]) -> List<List<Int>> {
  var links = UnionFind.new()
  for first, a in all_captions {
    for second in first + 1..all_captions.size {
      // Looking for a link is slow, and a crowd needs few of them.
      if links.find(first) == links.find(second) { continue }
      if are_linked(masks, a, all_captions[second]) { _ = links.union(first, second) }
    }
  }

  roots = links.labels(all_captions.size)
  List<Int>
    .filled_by(all_captions.size, index => index)
    .group_by(index => roots[index])
    .values()
    .filter(indexes => indexes.size > 1)
}

// Whether what one caption shows can bear on the other. A tie that can't be broken is no link, so
// each group is as small a problem as it can be, and has steps of its own.
fn are_linked(masks: [Mask], a: Caption, b: Caption) -> Bool {
  if a.mask == b.mask { return true }
  captions.are_tied(a, masks[a.mask], b, masks[b.mask])
    and (not captions.clues(a, b).is_empty() or can_be_told_apart(masks[a.mask], masks[b.mask]))
}

// Masks and captions that bear on each other, with what they show so far.
type Group {
  members: List<Member> = [],
  mask_ties: List<MaskTie> = [],
  captions: List<Caption> = [],
  caption_ties: List<CaptionTie> = [],
}

data Member {
  origin: Size,  // Its index in the list that it was taken from.
  mask: Mask,
  standard: Set<Int>,
  caption_count: Int = 0,  // The number of times that its characters count.
}

// Two members whose standard masks leave `count` ties that no detail can break, and that have room
// to break them.
data MaskTie { first: Size, second: Size, count: Int }

// Two captions that tie under their standard masks, and that an extra detail can tell apart.
data CaptionTie { first: Size, second: Size }

// Returns the group of the captions that have these indexes, and of the masks that they go with.
fn Group.of(masks: [Mask], all_captions: [Caption], indexes: [Int]) -> Group {
  origins = Set.of(indexes.map(index => all_captions[index].mask))
  var group = Group {
    members: origins.map(origin => {
      Member { origin, mask: masks[origin], standard: masks[origin].shown }
    }),
  }

  for index in indexes {
    mask = origins.position(all_captions[index].mask) else panic("each caption's mask was added")
    group.members[mask].caption_count += 1
    group.captions.push(Caption { ..all_captions[index], mask })
  }

  group.find_ties()
  group
}

fn Group.find_ties(edit self) {
  var counts = Map<(Size, Size), Int>()
  for first, a in @captions {
    for second in first + 1..@captions.size {
      if not @is_caption_tied(CaptionTie { first, second }) { continue }

      b = @captions[second]
      if not captions.clues(a, b).is_empty() {
        @caption_ties.push(CaptionTie { first, second })
      } else if a.mask != b.mask {
        counts.increment((min(a.mask, b.mask), max(a.mask, b.mask)))
      }
    }
  }

  for (first, second), count in counts {
    if can_be_told_apart(@members[first].mask, @members[second].mask) {
      @mask_ties.push(MaskTie { first, second, count })
    }
  }
}

// Returns a group for each set of members that mask ties link, in the order of their first members.
// These have no captions.
fn Group.parts(self) -> List<Group> {
  var links = UnionFind.new()
  for tie in @mask_ties { _ = links.union(tie.first, tie.second) }
  firsts = links.labels(@members.size)

  var parts = List.filled(@members.size, Group {}), indexes = List<Size>()
  for origin, member in @members {
    edit part = parts[firsts[origin]]
    indexes.push(part.members.size)
    part.members.push(Member { ..member, origin })
  }

  for tie in @mask_ties {
    renumbered = MaskTie { ..tie, first: indexes[tie.first], second: indexes[tie.second] }
    parts[firsts[tie.first]].mask_ties.push(renumbered)
  }

  parts.retain(part => part.members.size > 1)
  parts
}

// Returns whether the search finished.
fn Group.solve(edit self, max_steps: Size) -> Bool {
  // Characters have the first use of the steps, since they can't be taken back. A link by details
  // has no bearing on them. Searched apart, the parts' steps add up, where together they would
  // multiply.
  var steps = Steps { left: max_steps }
  for part in take @parts() {
    for member in take choose_characters(part, edit steps) {
      @members[member.origin].mask = member.mask
    }
  }

  // Another choice of characters that's as good may need fewer details, so this searches both.
  @show_details()
  if @cost().details > 0 {
    @improve(edit steps)
    if steps.have_run_out { @hide_unneeded_details() }
  }

  not steps.have_run_out
}

fn choose_characters(take part: Group, edit steps: Steps) -> List<Member> {
  part.show_what_was_seen()
  part.settle()
  part.improve(edit steps)
  if steps.have_run_out { part.settle() }
  part.members
}

// Searches from the standard masks, and takes the best answer that's better than its own.
fn Group.improve(edit self, edit steps: Steps) {
  var search = Search { best: Answer.of(self, @cost()), steps }
  @hide_extras()
  search.explore(edit self, 0, Cost {})
  @members = search.best.members
  @captions = search.best.captions
  steps = search.steps
}

fn Group.hide_extras(edit self) {
  for edit member in @members { member.mask.hide(member.extras()) }
  for edit caption in @captions { caption.shown.clear() }
}

// The greedy pass starts from all that earlier masks showed, and hides what it can do without. So
// labels that are passed back are already its answer. This start also decides between equally good
// labels, since the search only takes a better one: of two seen characters that would each do, the
// first is hidden and the later one stays.
fn Group.show_what_was_seen(edit self) {
  for edit member in @members {
    _ = member.mask.show(member.mask.subject.seen.keys())  // Only an overexposed value refuses.
  }
}

// Goes on until no tie can be broken by showing more, and nothing can be hidden without making one.
// It ends because each round leaves fewer ties.
fn Group.settle(edit self) {
  @hide_unneeded()
  while @break_ties() { @hide_unneeded() }
}

// Returns whether it broke any.
fn Group.break_ties(edit self) -> Bool {
  var has_broken = false
  for at in 0..@mask_ties.size {
    tie = @mask_ties[at]
    if not @is_tied(tie) { continue }

    choices = @choices(tie)
    @show(tie, choices.first() else continue)
    has_broken = true
  }

  has_broken
}

fn Group.hide_unneeded(edit self) {
  var told_from = List.filled(@members.size, List<Size>())
  for tie in @mask_ties {
    if @is_tied(tie) { continue }
    told_from[tie.first].push(tie.second)
    told_from[tie.second].push(tie.first)
  }

  for index, others in told_from {
    // Positions that nobody has seen get the first chance to stay hidden.
    in_order = @members[index].extras().sorted_by(at => @members[index].mask.subject.seen.has(at))
    for at in in_order {
      @members[index].mask.hide([at])
      if others.any(other => collide(@members[index].mask, @members[other].mask)) {
        if not @members[index].mask.show([at]) { panic("a mask has room for what it just hid") }
      }
    }
  }
}

// Breaks the ties that the characters have left to details, with none that it could do without.
fn Group.show_details(edit self) {
  for at in 0..@caption_ties.size {
    tie = @caption_ties[at]
    if @is_caption_tied(tie) { @show_detail(tie, @detail_choices(tie)[0]) }
  }

  @hide_unneeded_details()
}

fn Group.hide_unneeded_details(edit self) {
  var told_by = List.filled(@captions.size, List<CaptionTie>())
  for tie in @caption_ties {
    told_by[tie.first].push(tie)
    told_by[tie.second].push(tie)
  }

  for index, ties in told_by {
    for place in reverse @captions[index].shown.sorted() {
      @captions[index].hide([place])
      if ties.any(tie => @is_caption_tied(tie)) { @captions[index].show([place]) }
    }
  }
}

fn Group.is_caption_tied(self, tie: CaptionTie) -> Bool {
  a = @captions[tie.first]
  b = @captions[tie.second]
  captions.are_tied(a, @members[a.mask].mask, b, @members[b.mask].mask)
}

fn Group.show_detail(edit self, tie: CaptionTie, clue: Clue) {
  @captions[tie.first].show(clue.first)
  @captions[tie.second].show(clue.second)
}

// Returns the clues for one of `caption_ties`, cheapest first. There's at least one.
fn Group.detail_choices(self, tie: CaptionTie) -> List<Clue> {
  captions.clues(@captions[tie.first], @captions[tie.second])
    .sorted_by(clue => cost_of_details(clue.first + clue.second))
}

// What a mask shows beyond its standard one.
fn Member.extras(self) -> List<Int> { @mask.shown.difference(@standard).keys() }

fn Group.is_tied(self, tie: MaskTie) -> Bool {
  collide(@members[tie.first].mask, @members[tie.second].mask)
}

fn Group.show(edit self, tie: MaskTie, clue: Clue) {
  if not (@members[tie.first].mask.show(clue.first)
      and @members[tie.second].mask.show(clue.second)) {
    panic("both masks have room for a usable clue")
  }
}

// A branch-and-bound search, which tries each clue for each tie in turn.
type Search { best: Answer, steps: Steps }

data Answer { members: List<Member>, captions: List<Caption>, cost: Cost }

fn Answer.of(group: Group, cost: Cost) -> Answer {
  Answer { members: group.members, captions: group.captions, cost }
}

// The ties before `from` have been dealt with, at a cost of `spent`. This leaves the group as
// it found it.
// allow(may-not-terminate): each level starts at a later tie, and uses up a step.
fn Search.explore(edit self, edit group: Group, from: Size, spent: Cost) {
  var cost = spent
  for at in from..group.mask_ties.size {
    if cost >= @best.cost or not @steps.spend_one() { return }

    tie = group.mask_ties[at]
    if not group.is_tied(tie) { continue }

    for clue in group.choices(tie) {
      total = cost.plus(group.clue_cost(tie, clue))
      if total >= @best.cost { break }

      group.show(tie, clue)
      @explore(edit group, at + 1, total)
      group.hide(tie, clue)
    }

    // Giving this tie up may leave room to break several others.
    cost.ties += tie.count
  }

  if cost < @best.cost { @explore_details(edit group, 0, cost) }
}

// The same for `caption_ties`, once the characters are chosen. None of these is worth giving up.
// allow(may-not-terminate): each level starts at a later tie, and uses up a step.
fn Search.explore_details(edit self, edit group: Group, from: Size, spent: Cost) {
  for at in from..group.caption_ties.size {
    if not @steps.spend_one() { return }

    tie = group.caption_ties[at]
    if not group.is_caption_tied(tie) { continue }

    for clue in group.detail_choices(tie) {
      total = spent.plus(cost_of_details(clue.first + clue.second))
      if total >= @best.cost { break }

      group.show_detail(tie, clue)
      @explore_details(edit group, at + 1, total)
      group.hide_detail(tie, clue)
    }

    return
  }

  @best = Answer.of(group, spent)
}

data Steps { left: Size, have_run_out: Bool = false }

// Returns false if there was none left.
fn Steps.spend_one(edit self) -> Bool {
  if @left == 0 { @have_run_out = true } else { @left -= 1 }
  not @have_run_out
}

fn Group.hide(edit self, tie: MaskTie, clue: Clue) {
  @members[tie.first].mask.hide(clue.first)
  @members[tie.second].mask.hide(clue.second)
}

fn Group.hide_detail(edit self, tie: CaptionTie, clue: Clue) {
  @captions[tie.first].hide(clue.first)
  @captions[tie.second].hide(clue.second)
}

fn have_room_for(a: Mask, b: Mask, clue: Clue) -> Bool {
  a.has_room_for(clue.first) and b.has_room_for(clue.second)
}

fn can_be_told_apart(a: Mask, b: Mask) -> Bool {
  collisions.clues(a, b).any(clue => have_room_for(a, b, clue))
}

// Returns the tie's usable clues, cheapest first.
fn Group.choices(self, tie: MaskTie) -> List<Clue> {
  a = @members[tie.first].mask
  b = @members[tie.second].mask
  var found = collisions.clues(a, b)
  found.retain(clue => have_room_for(a, b, clue))
  found.sort_by(clue => @clue_cost(tie, clue))
  found
}

// Costs compare by these fields in order. A character that's shown for the first time can never be
// taken back, so it matters more than one that's shown again.
data Cost { ties: Int = 0, newly_shown: Int = 0, shown: Int = 0, details: Int = 0, places: Int = 0 }

Cost is Ordered

fn Cost.plus(self, other: Cost) -> Cost {
  Cost {
    ties: @ties + other.ties,
    newly_shown: @newly_shown + other.newly_shown,
    shown: @shown + other.shown,
    details: @details + other.details,
    places: @places + other.places,
  }
}

fn Group.cost(self) -> Cost {
  var total = Cost {}
  for tie in @mask_ties {
    if @is_tied(tie) { total.ties += tie.count }
  }

  for member in @members { total = total.plus(cost_to_show(member, member.extras())) }
  for caption in @captions { total = total.plus(cost_of_details(caption.shown)) }
  total
}

fn Group.clue_cost(self, tie: MaskTie, clue: Clue) -> Cost {
  cost_to_show(@members[tie.first], clue.first)
    .plus(cost_to_show(@members[tie.second], clue.second))
}

fn cost_to_show(member: Member, positions: [Int]) -> Cost {
  new_count = positions.count(at => not member.mask.subject.seen.has(at))
  Cost {
    newly_shown: new_count * member.caption_count,
    shown: positions.size * member.caption_count,
  }
}

fn cost_of_details(places: [Int]) -> Cost { Cost { details: places.size, places: places.sum() } }
