# Reviews

## 2027-01-08, at d1da5ea
**No bug found in the code.** In the first case below, though, two of the owner's rules conflict.

### What was tried
All of it went through `mask`, from a caller that isn't committed.
- The ticket's six cases, and by hand the gaps that README.md and NOTES.md name.
- 40,000 drawn pages of two to nine addresses, with random policies, details, duplicates, readable,
  blank and unreadable masks, and step limits from 0 up. A separate model checked safety, ties,
  needless extras, breakable ties and asking again. On 31,000 of them, trying every choice of
  characters didn't beat labels that were called optimal.
- 148,000 oddly written phone numbers. Each label was passed back with no home, and with one of
  twelve homes. It was always read, unless the home left too few digits for a number.
- 187,000 addresses that range over Unicode's letters, marks and signs. Each label read back as
  itself.
- Times: 1,000 colliding cards, phone numbers or addresses took under 2 s, and 3,000 cards 11 s.
  Many groups that each run out of steps add up: 300 random addresses of one length and domain took
  5 s, and 1,000 random phone numbers 6 s.

### For the owner to decide
These follow the rules as they're written, but could hurt a user. The worst are first, and all use
the common policies.

1. **An area code that begins with the trunk prefix loses a digit, which breaks rule 7.** With
   Russia as the home (7, 8, 810), list `+7 812 555-01-34` with the mask `+7 812 ***-**-34`, then
   St Petersburg's `812 555-01-34` and `812 655-01-34`. The labels are `+7 8•• •••-••-34`,
   `+7 1• 5••-••-34` and `+7 1• 6••-••-34`. So the first number is told from itself, and its
   forbidden fourth digit shows, making six where five are allowed. Saved with +7, the last two tie
   and show only 34. README.md's table says to drop that 8, but neither rule 7 nor the "three
   limits" has this exception. Should it be read another way, or be a fourth limit?
2. **A nickname can show a whole number in other digits.** `4111 1111 1111 1234` shows the nickname
   `４１１１ １１１１ １１１１ １２３４`, and the same in Arabic digits. `+81 90 1234 5678` shows
   `０９０－１２３４－５６７８`. README.md says that disguised runs get through, but Japanese and Arabic
   keyboards type these with no thought of disguise. Likewise `王伟@example.com` gets
   `••@example.com` and shows `王伟的邮箱`, since Chinese has no spaces between words.
3. **One unreadable mask can blank a label, and cost other entries too.** This is NOTES.md's open
   question. A card whose only mask is `Visa 1234`, `N/A` or `-` gets `•••• •••• •••• ••••`. The
   other cards then tie with it, however they end. If `john.smith@gmail.com` has only
   `j***.s***@gmail.com`, it gets `••••••••••@•••••••••`. Then `mary@gmail.com` loses its nickname
   `Gmail`, and a phone number loses `No email`. Every case in the ticket has a readable mask beside
   the unreadable one, or only a blank one, so none of them shows this.
4. **Withholding confirms a guess** (settled). For `4111 1111 1111 1234`, the nickname `0123` shows
   and `1123` is withheld, which gives away a forbidden digit.
5. **Two spellings of a number can together show too much** (settled). With no home,
   `+1 415 555 0134` with the mask `+1 415 *** **34`, `415 555 0134` and `415 555 0234` show a sixth
   digit, in `••• ••• •134`. With a home, so do `447700900123` and `+44 07700 900123`. Only a (0) is
   dropped, so Hungary's `+36 (06) 20 123 4567`, Russia's `+7 (8) 916 555 0134` and
   `+44 ( 0 ) 7700 900123` are values of their own too.
6. **A mask that lines up by chance is believed** (settled). For `+1 510 555 0134`, `5**-**34`
   showed a forbidden digit. The value isn't called overexposed, and beside `+1 510 555 1134` and
   `+1 520 555 0134` it goes on to show `+1 •1• ••• 0•34`.
7. **Labels that read the same may not tie.** One card listed twice has no tie if its nicknames are
   `My card` with one space, and with two or a no-break space, or if its expiries are `04/27` and
   `4/2027`. Nor do `anna@x.com` and the same with a Cyrillic а.
8. **A holder is withheld if an address has that surname.** With `john.smith@gmail.com` in the call,
   the holders `John Smith` and `Mary Smith` are both withheld. So `4111 1111 1111 1234` and
   `4111 1122 2222 1234` tie, and their owner can't choose another holder as they could a nickname.
9. **Dropping invisible characters changes some nicknames.** A family emoji is shown as three
   separate people, and Persian `می‌خواهم` loses its non-joiner.
