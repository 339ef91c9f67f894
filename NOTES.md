# Notes

## Open questions about the spec
- **What if the earlier masks alone break the policy,** say after it was tightened? No label can
  undo that. The value gets only those characters of its standard mask that were already seen, and
  its label says `is_overexposed`. The call doesn't fail, so the rest of the page still shows.
- **When are two entries told apart?** Only when both labels show a character in the same place and
  the two differ. A different number of bullets doesn't count, nor does punctuation, nor a character
  that one label shows and the other hides.
- **Does a tied entry "stay masked" if a third entry can be told from it?** It shows what tells it
  from the third, and nothing for the sake of the tie.
- **Is a value's length a secret?** Taken as no: a label has one bullet for each hidden character.
- **Does "reveal" cover what a reader can infer?** Taken as no: it counts characters shown. A card's
  check digit, or a tie with a value that the reader knows, can still give hints.
- **Who says where a part ends?** The package does. A policy gives a rule for each part.

## Rules that must always hold
1. A position that my policy forbids is never shown.
2. A label leaves hidden as many characters as my policy asks, in each part and in the whole value.
3. Someone who has my earlier labels and the new one sees no more than the policy allows, even if
   the value is listed twice. If the earlier ones already showed too much, they see nothing new.
4. Any two of my entries can be told apart by their labels, or else they're reported as a tie.
5. Nothing beyond the standard mask is shown unless hiding it would make two entries collide.
6. I'm not left with a tie that showing more, within the policy, would break.
