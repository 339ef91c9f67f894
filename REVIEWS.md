# Reviews

## 2027-01-08, at d1da5ea
**No bug found in the code.** In the first case below, though, two of the owner's rules conflict.

### What was tried
All of it went through `mask`, from a caller that isn't committed.
- The ticket's six cases, and by hand the gaps that README.md and NOTES.md name.
- 40,000 drawn pages of two to nine addresses, with random policies, details, duplicates, readable,
  blank and unreadable masks, and step limits from 0 up. A separate model checked safety, ties,
  needless extras, breakable ties and asking again. On 31,000 of them, trying every choice of
  characters didn't beat labels that were called optimal.
- 148,000 oddly written phone numbers. Each label was passed back with no home, and with one of
  twelve homes. It was always read, unless the home left too few digits for a number.
- 187,000 addresses that range over Unicode's letters, marks and signs. Each label read back as
  itself.
- Times: 1,000 colliding cards, phone numbers or addresses took under 2 s, and 3,000 cards 11 s.
  Many groups that each run out of steps add up: 300 random addresses of one length and domain took
  5 s, and 1,000 random phone numbers 6 s.

### For the owner to decide
These follow the rules as they're written, but could hurt a user. The worst are first, and all use
the common policies.

1. **An area code that begins with the trunk prefix loses a digit, which breaks rule 7.** With
   Russia as the home (7, 8, 810), list `+7 812 555-01-34` with the mask `+7 812 ***-**-34`, then
   St Petersburg's `812 555-01-34` and `812 655-01-34`. The labels are `+7 8•• •••-••-34`,
   `+7 1• 5••-••-34` and `+7 1• 6••-••-34`. So the first number is told from itself, and its
   forbidden fourth digit shows, making six where five are allowed. Saved with +7, the last two tie
   and show only 34. README.md's table says to drop that 8, but neither rule 7 nor the "three
   limits" has this exception. Should it be read another way, or be a fourth limit?
2. **A nickname can show a whole number in other digits.** `4111 1111 1111 1234` shows the nickname
   `４１１１ １１１１ １１１１ １２３４`, and the same in Arabic digits. `+81 90 1234 5678` shows
   `０９０－１２３４－５６７８`. README.md says that disguised runs get through, but Japanese and Arabic
   keyboards type these with no thought of disguise. Likewise `王伟@example.com` gets
   `••@example.com` and shows `王伟的邮箱`, since Chinese has no spaces between words.
3. **One unreadable mask can blank a label, and cost other entries too.** This is NOTES.md's open
   question. A card whose only mask is `Visa 1234`, `N/A` or `-` gets `•••• •••• •••• ••••`. The
   other cards then tie with it, however they end. If `john.smith@gmail.com` has only
   `j***.s***@gmail.com`, it gets `••••••••••@•••••••••`. Then `mary@gmail.com` loses its nickname
   `Gmail`, and a phone number loses `No email`. Every case in the ticket has a readable mask beside
   the unreadable one, or only a blank one, so none of them shows this.
4. **Withholding confirms a guess** (settled). For `4111 1111 1111 1234`, the nickname `0123` shows
   and `1123` is withheld, which gives away a forbidden digit.
5. **Two spellings of a number can together show too much** (settled). With no home,
   `+1 415 555 0134` with the mask `+1 415 *** **34`, `415 555 0134` and `415 555 0234` show a sixth
   digit, in `••• ••• •134`. With a home, so do `447700900123` and `+44 07700 900123`. Only a (0) is
   dropped, so Hungary's `+36 (06) 20 123 4567`, Russia's `+7 (8) 916 555 0134` and
   `+44 ( 0 ) 7700 900123` are values of their own too.
6. **A mask that lines up by chance is believed** (settled). For `+1 510 555 0134`, `5**-**34`
   showed a forbidden digit. The value isn't called overexposed, and beside `+1 510 555 1134` and
   `+1 520 555 0134` it goes on to show `+1 •1• ••• 0•34`.
7. **Labels that read the same may not tie.** One card listed twice has no tie if its nicknames are
   `My card` with one space, and with two or a no-break space, or if its expiries are `04/27` and
   `4/2027`. Nor do `anna@x.com` and the same with a Cyrillic а.
8. **A holder is withheld if an address has that surname.** With `john.smith@gmail.com` in the call,
   the holders `John Smith` and `Mary Smith` are both withheld. So `4111 1111 1111 1234` and
   `4111 1122 2222 1234` tie, and their owner can't choose another holder as they could a nickname.
9. **Dropping invisible characters changes some nicknames.** A family emoji is shown as three
   separate people, and Persian `می‌خواهم` loses its non-joiner.

## 2027-01-08, second review, at a29d237
**Two bugs found.** Neither breaks a policy. All the cases below use the common policies.

### Bugs
1. **An entry that ties with everything spoils the others' labels.** List these sixteen names, each
   with `@x.com`, in this order: alex, adam, alan, amir, scott, steve, susan, sarah, jenny, josh,
   joseph, jason, mary, mona, marta, mike. Then add `hr@x.com`, which gets `••@x.com`.
   - **Right:** alex and alan get `a••x@x.com` and `a••n@x.com`, as they do without `hr@x.com`.
     Nothing can tell that address from any other, so it gives no reason to change them. SPEC.md
     leaves a tie only where the policy does. README.md warns of a short search when about eight
     entries all collide, and here at most five do.
   - **Seen:** both get `al••@x.com`, and tie. `is_optimal` is false, and a `max_steps` of 10,000,000
     gives the right labels in 0.15 s. But once `al••` is saved, the tie is there for good.

   A card with a mask that can't be read does the same. Take five cards that begin `4101 10`,
   `4580 94`, `4231 00`, `4702 29` and `4288 64` and end `00 0000 1234`, then five that begin
   `4693 09`, `4857 11`, `4377 88`, `4659 11` and `4009 41` and end `00 0000 5678`. The first five
   rightly show only their fifth digit and last four. Add `5500 0000 0000 0004` with the mask
   `Visa 0004`, and they show seven extra digits in place of five, as in `•23• •••• •••• 1234`. Of
   300 drawn pages of that shape, all were optimal without that card. With it, 36 weren't, and 10
   showed more digits.
2. **A phone label can lose one of a pair of brackets.** `+38 (067) 123-45-67` is a usual way to
   write a Ukrainian number.
   - **Right:** a label with both brackets, such as `+380 (••) •••-••-67`, which is what
     `+380 (67) 123-45-67` gets. README.md says that a label always shows a number's punctuation.
   - **Seen:** `+380 ••) •••-••-67`, with or without a home. Likewise `(+38) 044 123 45 67` gets
     `(+380 •• ••• •• 67`, Romania's `+4 (0721) 234 567` gets `+40 •••) ••• •67`, and Egypt's
     `+2 (010) 1234 5678` gets `+20 ••) •••• ••78`.

### What was tried
The first review drew pages of addresses, so this one drew cards and phone numbers. All of it went
through `mask`, from a project that added the package and isn't committed. Nothing else failed.
- 60,000 pages of two to four cards or numbers of mixed lengths, with random policies, details,
  histories and step limits, against a separate model. On 52,000, trying every choice of characters
  and details didn't beat optimal labels. Each page got the same answer as before the ticket.
- 53,000 masks of numbers in every spelling, with thirteen homes or none. Each was read, counted
  every digit that it showed, and was sure of no other. The labels that two old versions gave 4,000
  pages were all read with a home, and none was overexposed.
- Withholding, on 30,000 pages against a model, and on 30,000 spellings of Unicode's letters. Seven
  of those got through, as NOTES.md allows: Turkish ı, and letters that are invisible or attach.
- 200 pages of 8 to 20 entries, shuffled and asked again with their labels, showed nothing new.
- Times: 1,000 cards with unreadable masks took 1 s. Ten addresses of 254 characters took 10 s under
  a policy that lets any letter show.

### For the owner to decide
These add to the first review's list.

1. **A home misreads numbers that can't be dialed there as they're written.** In Britain, `7946 0018`
   has no area code. Beside `8946 0018` it gets `+44 7••• ••18`, and that 7 is forbidden in
   `+44 20 7946 0018`. In America, `0044 7700 900123` is labeled `+1`, and is told from its own +
   form. Neither is among rule 7's exceptions or README.md's three limits.
2. **Anything after an address's @ counts as its domain, and shows.** `mailto:john@x.com?cc=john`
   gets `m••••••••••@x.com?cc=john`. `<john@x.com>` and `john@x.com,` are accepted too, each as a
   value of its own that's told from `john@x.com`. Should these be refused?
3. **A receipt's usual mask overexposes a 15-digit card.** `378282*****0005` shows the first six and
   last four, which leaves five hidden where six are asked. So `3782 822463 10005` ties with
   `4111 1111 1111 0005`, though its 3 has been seen and would tell them apart.
4. **Control characters don't count as invisible.** The nicknames `Work` and `Work` padded with NULs
   don't tie. A nickname that's one NUL is shown, and so are line breaks and escape codes inside one.
5. **Full-width signs and the minus sign fail the whole call,** as in `＋81 90 1234 5678`,
   `090－1234－5678` and `415−555−0134`, though a number may have six other Unicode dashes.
