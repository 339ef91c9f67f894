# Notes

## Open questions about the spec
None.

## Rules that must always hold
1. A position that my policy forbids is never shown.
2. A label leaves hidden as many characters as my policy asks, in each part and in the whole value.
3. Someone who has my earlier labels and the new one sees no more than the policy allows, even if
   the value is listed twice, or an earlier one can't be read. If the earlier ones already showed
   too much, they see nothing new. With a home, this holds of a number however it and its masks were
   written, unless it was saved:
   - with the home's code and no +
   - both with and without a bare 0 after its country code
   - with no area code
   - with another country's exit code
   - without its trunk prefix, if its area code begins the same way
4. Any two of my entries can be told apart by characters or details, or they're reported as a tie.
5. No extra character or extra detail is shown unless hiding it would make a tie.
6. I'm not left with a tie that showing more characters or details, within the policy, would break.
7. A label that I was given by an older version, or before I gave a home, is still read for its
   entry, and counts as at least what it showed.
8. A detail that my policy doesn't list is never shown. Nor is one that has four letters or digits
   in a row of any value in the call, or an address's whole name as a word, if that value's label
   would hide one of them when it had no extra characters. Writing its digits in another script, or
   its letters in full width, never changes whether it's withheld.
9. An earlier mask never fails the call, and each one that can't be read is listed on its own
   entry's label, by its index alone.
10. If nothing permitted could tell a new value from any entry that it collides with, adding it
    changes none of my other labels, nor whether the answer is optimal, unless it causes a detail to
    be withheld.
11. If a phone number's brackets pair up, so do its label's.

## Other rules

### Values
- A card has seven or more digits, and its check digit isn't tested. A phone number has a digit
  after its country code, and no letters or extension. An address has something on each side of its
  last @, and no spaces, bullets or unprintable characters.
- Entries are one value if they differ only in a number's punctuation, an address's case or Unicode
  normal form, or invisible characters, once a number is in its + form and has lost its (0). A +
  counts as more than punctuation, and two aliases of one mailbox are two values.
- An address is shown in lower case, and a letter with its accents is one character. Its dots are
  characters too.
- In addresses and details, ß isn't a case of ss, nor is a Turkish ı of I. A Greek ς counts as σ,
  and an address shows it that way.

### Phone numbers
- A home's country code has the length that its first two digits give it, and doesn't begin with 0.
  It needn't be in use. A bad home fails the call before any entry is read.
- A number that stays without a + has no country code to go by, so all of its digits come under the
  `number` rule. `44 (0)7700 900123` keeps its 0, and can be told from +44 7700 900123.
- Such a number may still begin with a prefix: a trunk 0 or 8, or a country code with or without 00.
  Its earlier masks have to fit all of it, so `07*** ***123` can't be read for 447700900123. One
  that also fits without a prefix counts both ways, unless it looks like our labels, with a digit or
  a bullet for each digit.
- When a prefix or a (0) is dropped, the gaps inside it go too, as do brackets around it alone and a
  second gap beside it. So in Britain `(020) 7946` is `+44 (20) 7946`, and `(0)20 7946` is
  `+44 20 7946`.
- A country code loses the gaps inside it, and is set off by a space if nothing follows it but the
  brackets that moved. A bracket inside it moves to its end: a closing one before the gap there, and
  an opening one after it. A pair that this leaves empty goes, along with the gap inside it. So
  `+38 (067) 123` is `+380 (67) 123`, and `+38 ( 0 ) 67` is `+380 67`.

### Earlier masks
- A mask's punctuation is ignored, so its (0) needs no brackets. The (0) may also follow the home's
  trunk prefix, unless the two make its exit code.
- If a part of an address has a `*` of its own, only `•` hides in that part's earlier masks.
- A mask is blank if it has nothing but spaces and invisible characters. Any other that can't be
  read may have shown anything, even `on file` or `**** 9999`: its words could stand for characters,
  and going by which of the value's it has would let hidden characters change the label.
- What a mask only may have shown uses up room, and can make a value overexposed, but an overexposed
  label doesn't repeat it. That's an address's own `*`, and all but the closing digits of a phone's
  mask, unless both it and the number have a + or it looks like one of our labels. Nor is a digit
  sure if it might be the mask's prefix or its (0).
- Another system's mask that only lines up by chance is taken at its word, since refusing all that
  might would refuse most honest masks. The wrong positions could then count as seen. It takes a
  coincidence, and one of these:
  - several runs of a fixed length, which add up to the value's
  - a run of bullets that just makes up for the prefix of a number with no +, as in `9•••••••••10`
    for 919876543210, which is also one of our labels
  - leaving out more than a prefix, as `5**-**34` leaves out the area code of +1 510 555 0134
  - hiding part of an address with a character that it really has there, such as an x

### Details
- Two details of one name fail the call even if one is empty or the name isn't listed, so that
  whether an entry is valid doesn't depend on the policy. The problem gives the first detail whose
  name came before.
- A name that a policy lists twice has its first place, and one that's in both lists is standard.
- A detail is shown in the case that it was given in. When it's compared, a space between two
  letters counts, and so do a digit's script and a letter's width.
- Of an escape code in a detail, only the control character becomes a space. The rest, such as
  `[31m`, shows as text.
- A label names every listed detail that's withheld, in the policy's order, even an extra one that
  it had no need of.
- A run of four may cross an address's @ or the end of a country code, and a phone number's digits
  are those of its label. A letter with an accent isn't the plain letter, but a digit with a mark on
  it is still that digit, and an i with a dot added is still an i.

### Ties, and the choice of labels
- Parts of one length are compared place by place, so with no home 7 916 555 0134 is told from
  8 916 555 0134.
- Parts of different lengths are compared from each end, only as far as the first bullet. A part
  that's wholly shown differs from a longer one that shows its next character. A missing country
  code tells nothing. From the front, a number with no + has to differ both as it's written and
  after each prefix that it may have.
- A tied entry shows what tells it from any third entry, and nothing for the sake of the tie.
- When the standard mask doesn't fit, it keeps what was seen before. The room that's left goes to
  the first part, then the second, in the order of the rule's spans, with `:last` running backward.
- In counting ties and characters for the best labels, entries count as one only if they have the
  same value and the same usable details. Those are the ones that are listed, not empty and not
  withheld, ignoring case, normal form and invisible characters.
- A search that runs short of steps spends them on ties and characters before details. Entries that
  only details link share their steps, but their characters are searched apart.
- A policy limits the characters that are shown, and not what a reader can infer from a check digit,
  a tie or a detail's being withheld. Only the caller can limit tries at a nickname, so README.md
  has to warn of those.
