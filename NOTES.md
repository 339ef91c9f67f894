# Notes

## Open questions about the spec
None.

## Questions that the owner has settled
- **What did an earlier mask that can't be read show?** Perhaps the whole value, unless the mask is
  blank, and rule 3 has no exception for it: `j***.s***@gmail.com` did show a dot and an s. So the
  value is overexposed, and its label only repeats what masks that can be read surely showed. A card
  whose only mask is `ending in 1234` gets `•••• •••• •••• ••••` until that record is mended, and
  ties with every card that no detail tells it from.
- **What if the earlier masks alone break the policy,** say after it was tightened? No label can
  undo that. The value gets only those characters of its standard mask that were surely seen, and
  its label says `is_overexposed`. The call doesn't fail, so the rest of the page still shows.
- **When are two entries told apart?** Only when both labels show a character in the same place, or
  a detail of the same name, and the two differ. A different number of bullets doesn't count, nor
  does punctuation, nor a character or a detail that only one label shows.
- **Does a tied entry "stay masked" if a third entry can be told from it?** It shows what tells it
  from the third, and nothing for the sake of the tie.
- **Is a value's length a secret?** No: a label has one bullet for each hidden character.
- **Does "reveal" cover what a reader can infer?** No: it counts characters shown. A card's
  check digit, or a tie with a value that the reader knows, can still give hints.
- **What if another system's mask only lines up by chance?** It's taken at its word, and the
  wrong positions could count as seen. Refusing all that might would refuse most honest masks. It
  takes a coincidence, and one of these:
  - several runs of a fixed length, which add up to the value's
  - a run of bullets that just makes up for the prefix of a number with no +, as in `9•••••••••10`
    for 919876543210, which is also one of our labels
  - leaving out more than a prefix, as `5**-**34` leaves out the area code of +1 510 555 0134
  - hiding part of an address with a character that it really has there, such as an x
- **Is a number with and without its prefix one value?** Only with a home, and README.md has the
  limits. Numbers of one length that stay without a + are compared place by place, so with no home
  7 916 555 0134 is told from 8 916 555 0134.
- **Who says where a part ends?** The package does. A policy gives a rule for each part. All of a
  number that stays without a + comes under the `number` rule, even digits that are really its
  country code.
- **Does a number that stays without a + have a country code to go by?** That's any with no + if
  there's no home, and one that begins with the home's code. No, since its first digits may be
  either thing. So `44 (0)7700 900123` keeps its 0, and can be told from +44 7700 900123, and
  `07*** ***123` can't be read for 447700900123.
- **What of a 0 after the country code that's written both ways?** A (0) is always dropped, and a
  bare 0 never is, since Italy's belongs to the number. So `+39 (0)6 1234 5678` and
  `+39 06 1234 5678` are two values, and together may show more than one could. So are
  `+44 07700 900123` and `+44 (0)7700 900123`.
- **May someone who sets a nickname learn from its being withheld?** Yes, since "reveal" doesn't
  cover what a reader can infer. For a card that ends in 1234, trying `0123` to `9123` finds the
  digit before those, and so on back through the whole number. Only the caller can limit the tries,
  and README.md has to keep saying so.
- **Do a value's characters count twice if it's listed with two sets of details?** Yes: entries only
  count as one when their usable details are the same too.
- **Is a name with punctuation ever one of a detail's words?** No, since a word is only letters and
  digits. So for `j.d@x.com`, the nicknames `j.d` and `JD` both show. A name with four letters or
  digits is still caught as a run.
- **Do two details of one name fail the call if one is empty, or the name isn't listed?** Yes, so
  that whether an entry is valid doesn't depend on the policy.

## Rules that must always hold
1. A position that my policy forbids is never shown.
2. A label leaves hidden as many characters as my policy asks, in each part and in the whole value.
3. Someone who has my earlier labels and the new one sees no more than the policy allows, even if
   the value is listed twice, or an earlier one can't be read. If the earlier ones already showed
   too much, they see nothing new.
4. Any two of my entries can be told apart by characters or details, or they're reported as a tie.
5. No extra character or extra detail is shown unless hiding it would make a tie.
6. I'm not left with a tie that showing more characters or details, within the policy, would break.
7. With a home, a number's labels and earlier masks together show no more than the policy allows,
   however each was written, unless the number was saved:
   - with the home's code and no +
   - both with and without a bare 0 after its country code
   - with no area code
   - with another country's exit code
   - without its trunk prefix, if its area code begins the same way
8. A label that I was given by an older version, or before I gave a home, is still read for its
   entry, and counts as at least what it showed.
9. A detail that my policy doesn't list is never shown. Nor is one that has four letters or digits
   in a row of any value in the call, or an address's whole name as a word, if that value's label
   would hide one of them when it had no extra characters. Writing its digits in another script, or
   its letters in full width, never changes whether it's withheld.
10. An earlier mask never fails the call, and each one that can't be read is listed on its own
    entry's label, by its index alone.
11. If nothing permitted could tell a new value from any entry that it collides with, adding it
    changes none of my other labels, nor whether the answer is optimal, unless it causes a detail to
    be withheld.
12. If a phone number's brackets pair up, so do its label's.

## Other rules
- Entries of different kinds never tie.
- Parts of different lengths are compared from each end, only as far as the first bullet. A part
  that's wholly shown differs from a longer one that shows its next character. A missing country
  code tells nothing. From the front, a number with no + has to differ both as it's written and
  after each prefix that it may have.
- Entries are one value if they differ only in a number's punctuation, an address's case or Unicode
  normal form, or invisible characters, once a number is in its + form and has lost its (0). They
  share one history and one mask, and tie unless their details tell them apart. A + counts as more
  than punctuation, and two aliases of one mailbox are two values.
- Letters that only look alike, such as a Latin and a Cyrillic a, count as different. So do ß and
  ss, and a Turkish ı and I. A Greek ς is shown as σ.
- When the standard mask doesn't fit, it keeps what was seen before. The room that's left goes to
  the first part, then the second, in the order of the rule's spans, with `:last` running backward.
- What an earlier mask only may have shown uses up room, and can make a value overexposed, but an
  overexposed label doesn't repeat it. That's an address's own `*`, and all but the closing digits
  of a phone's mask, unless both it and the number have a + or it looks like one of our labels.
  Nor is a digit sure if it might be the mask's prefix or its (0).
- A mask is blank if it has nothing but spaces and invisible characters. Any other that can't be
  read may have shown anything, even `on file` or `**** 9999`: its words could stand for characters,
  and going by which of the value's it has would let hidden characters change the label.
- The best labels have the fewest ties, then the fewest characters that are new, then the fewest in
  all, then the fewest extra details, then the lowest sum of those details' places in the policy's
  list. Entries count as one if they have the same value and the same usable details, which are
  those that are listed, not empty and not withheld, ignoring case, normal form and invisible
  characters.
- A search that runs short of steps spends them on ties and characters before details. Entries that
  only details link share their steps, but their characters are searched apart.
- A detail's case is ignored as an address's is, but it's shown as it was given. Whether there's
  a space between two letters counts when it's compared, and so do a digit's script and a letter's
  width.
- Of an escape code in a detail, only the control character becomes a space. The rest, such as
  `[31m`, shows as text.
- A name that a policy lists twice has its first place, and one that's in both lists is standard.
- A label names every listed detail that's withheld, in the policy's order, even an extra one that
  it had no need of.
- A run of four may cross an address's @ or the end of a country code, and a phone number's digits
  are those of its label. A letter with an accent isn't the plain letter, but a digit with a mark on
  it is still that digit, and an i with a dot added is still an i.
- For two details of one name, the problem gives the first detail whose name came before.
- A card has seven or more digits, and its check digit isn't tested. A phone number has a digit
  after its country code, and no letters or extension. An address has something on each side of its
  last @, and no spaces, bullets or unprintable characters. One bad value fails the whole call.
- An address is shown in lower case, and a letter with its accents is one character. Its dots are
  characters too. If a part has a `*` of its own, only `•` hides in that part's earlier masks.
- A country code loses the gaps inside it, and is set off by a space if nothing follows it but the
  brackets that moved. A pair that's left empty takes the gap inside it along, so `+38 ( 0 ) 67` is
  `+380 67`.
- When a prefix or a (0) is dropped, the gaps inside it go too, as do brackets around it alone and a
  second gap beside it. So in Britain `(020) 7946` is `+44 (20) 7946`, and `(0)20 7946` is
  `+44 20 7946`.
- A mask's (0) needs no brackets, since a mask's punctuation is ignored. It may also follow the
  home's trunk prefix, unless the two make its exit code.
- A home's country code has the length that its first two digits give it, and doesn't begin with 0.
  It needn't be in use. A bad home fails the call before any entry is read.
- A number that stays without a + may still begin with a prefix: a trunk 0 or 8, or a country code
  with or without 00. Its earlier masks have to fit all of it, but one that also fits without a
  prefix counts both ways, unless it looks like our labels, with a digit or a bullet for each digit.
