// A group is one problem for the search: the ties among some masks and captions, and the moves that
// break them.

import graph { UnionFind }
import ../captions { Caption }
import ../collisions { Clue, collide }
import ../masking { Mask }

// Masks and captions that bear on each other, with what they show so far.
pub data Group {
  members: List<Member> = [],
  mask_ties: List<MaskTie> = [],
  captions: List<Caption> = [],
  caption_ties: List<CaptionTie> = [],
}

pub data Member {
  origin: Size,  // Its index in the list that it was taken from.
  mask: Mask,
  standard: Set<Int>,
  caption_count: Int = 0,  // The number of times that its characters count.
}

// What a mask shows beyond its standard one.
pub fn Member.extras(self) -> List<Int> { @mask.shown.difference(@standard).keys() }

// Two members whose standard masks leave `count` ties that no detail can break, and that have room
// to break them.
pub data MaskTie { first: Size, second: Size, count: Int }

// Two captions that tie under their standard masks, and that an extra detail can tell apart.
pub data CaptionTie { first: Size, second: Size }

// Returns the group of the captions that have these indexes, and of the masks that they go with.
pub fn Group.of(masks: [Mask], all_captions: [Caption], indexes: [Int]) -> Group {
  origins = Set.of(indexes.map(index => all_captions[index].mask))
  var group = Group {
    members: origins.map(origin => {
      Member { origin, mask: masks[origin], standard: masks[origin].shown }
    }),
  }

  for index in indexes {
    mask = origins.position(all_captions[index].mask) else panic("each caption's mask was added")
    group.members[mask].caption_count += 1
    group.captions.push(Caption { ..all_captions[index], mask })
  }

  group.find_ties()
  group
}

fn Group.find_ties(edit self) {
  var counts = Map<(Size, Size), Int>()
  for first, a in @captions {
    for second in first + 1..@captions.size {
      if not @is_caption_tied(CaptionTie { first, second }) { continue }

      b = @captions[second]
      if not captions.clues(a, b).is_empty() {
        @caption_ties.push(CaptionTie { first, second })
      } else if a.mask != b.mask {
        counts.increment((min(a.mask, b.mask), max(a.mask, b.mask)))
      }
    }
  }

  for (first, second), count in counts {
    if can_be_told_apart(@members[first].mask, @members[second].mask) {
      @mask_ties.push(MaskTie { first, second, count })
    }
  }
}

// Returns a group for each set of members that mask ties link, in the order of their first members.
// These have no captions.
pub fn Group.parts(self) -> List<Group> {
  var links = UnionFind.new()
  for tie in @mask_ties { _ = links.union(tie.first, tie.second) }
  firsts = links.labels(@members.size)

  var parts = List.filled(@members.size, Group {}), indexes = List<Size>()
  for origin, member in @members {
    edit part = parts[firsts[origin]]
    indexes.push(part.members.size)
    part.members.push(Member { ..member, origin })
  }

  for tie in @mask_ties {
    renumbered = MaskTie { ..tie, first: indexes[tie.first], second: indexes[tie.second] }
    parts[firsts[tie.first]].mask_ties.push(renumbered)
  }

  parts.retain(part => part.members.size > 1)
  parts
}

pub fn Group.is_tied(self, tie: MaskTie) -> Bool {
  collide(@members[tie.first].mask, @members[tie.second].mask)
}

pub fn Group.show(edit self, tie: MaskTie, clue: Clue) {
  if not (@members[tie.first].mask.show(clue.first)
      and @members[tie.second].mask.show(clue.second)) {
    panic("only clues that fit are tried")
  }
}

pub fn Group.hide(edit self, tie: MaskTie, clue: Clue) {
  @members[tie.first].mask.hide(clue.first)
  @members[tie.second].mask.hide(clue.second)
}

pub fn Group.is_caption_tied(self, tie: CaptionTie) -> Bool {
  a = @captions[tie.first]
  b = @captions[tie.second]
  captions.are_tied(a, @members[a.mask].mask, b, @members[b.mask].mask)
}

pub fn Group.show_detail(edit self, tie: CaptionTie, clue: Clue) {
  @captions[tie.first].show(clue.first)
  @captions[tie.second].show(clue.second)
}

pub fn Group.hide_detail(edit self, tie: CaptionTie, clue: Clue) {
  @captions[tie.first].hide(clue.first)
  @captions[tie.second].hide(clue.second)
}

pub fn Group.hide_extras(edit self) {
  for edit member in @members { member.mask.hide(member.extras()) }
  for edit caption in @captions { caption.shown.clear() }
}

// Whether some clue is permitted, and both masks have room for it.
pub fn can_be_told_apart(a: Mask, b: Mask) -> Bool {
  collisions.clues(a, b).any(clue => have_room_for(a, b, clue))
}

pub fn have_room_for(a: Mask, b: Mask, clue: Clue) -> Bool {
  a.has_room_for(clue.first) and b.has_room_for(clue.second)
}
