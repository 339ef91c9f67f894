# partialmask
This Stet package masks a person's cards, phone numbers and email addresses for display, so that
they can still tell one from another. An account page that lists two cards as `•••• 1234` gives its
owner no way to choose. This package starts from such a standard mask, and where two entries look
the same it shows just enough more to tell them apart. It never shows more than your policy allows,
even counting what earlier masks have shown. If that leaves no way to tell two entries apart, they
stay masked and it reports a tie.

It uses no files, network or clock. Read [Limits](#limits) before you rely on it.

## Masking a page
Add the package to your project with `stet add PATH/TO/THIS/FOLDER local/partialmask`. Then call
`mask` with all of one person's entries, and a policy for each kind of value. Put this in
src/main.stet, and run it with `stet run src/main.stet`.

```stet
import local/partialmask { Entry, common_policies }

fn main() {
  var entries: List<Entry> = [
    Entry { kind: :card, value: "4111 1100 0000 1234" },
    Entry { kind: :card, value: "4111 2200 0000 1234", earlier: ["**** 1234"] },
    Entry { kind: :phone, value: "+1 415 555 0134" },
    Entry { kind: :email, value: "ann@example.com" },
    Entry { kind: :email, value: "amy@example.com" },
  ]

  masked = partialmask.mask(entries, common_policies)
  for at, label in masked.labels {
    entries[at].earlier.push_unique(label.text)  // Save this, and pass it in next time.
    Console.print(if masked.is_tied(at) { "{label.text} (add a nickname)" } else { label.text })
  }
}
```
```text
•••• 1••• •••• 1234
•••• 2••• •••• 1234
+1 ••• ••• ••34
a••@example.com (add a nickname)
a••@example.com (add a nickname)
```
The cards end alike, so each shows one more digit. The addresses have to keep two letters hidden, so
they tie. The package remembers nothing, so save each label's text with its value, and pass it back
in `earlier`. demo/main.stet draws a whole account page that way, twice.

## What a call returns
- `labels` has a label for each entry, in the same order.
  - Its `text` is the value, with a bullet for each hidden character.
  - Its `details` are those to show beside the text, and `withheld` names any that would give the
    value away. See [Details](#details).
  - `is_overexposed` says that the earlier masks break the policy by themselves, and
    `unreadable_masks` lists any that can't be read. See [Earlier masks](#earlier-masks).
- `ties` has the pairs of entries that still can't be told apart, and `is_tied` says whether an
  entry is in one. Two entries are told apart when both labels show a character in the same place,
  or a detail of the same name, and those differ. The number of bullets doesn't count, nor does
  punctuation, nor anything that only one label shows. Entries of different kinds never tie.
- `is_optimal` says that no other choice of labels is better. The best has the fewest ties, then the
  fewest new characters, then the fewest in all, then the fewest extra details, then the lowest sum
  of their places in the policy's list. It's false if the search ran out of steps.

A value that's listed twice has one history of earlier masks, and shows the same characters in both
entries. They tie unless their details tell them apart.

The whole call fails if something is wrong with its input. A failure holds indexes and never a text,
so you can log it.
- `:invalid_value` names an entry whose value isn't one of its kind.
- `:repeated_detail` names an entry that has two details of one name.
- `:invalid_home` means that a [home](#a-home-for-phone-numbers)'s country code isn't one whole
  code, its exit code is empty, or any of it isn't digits.

## Policies
Every value has two parts, such as an address's name and domain. `Policies` has a policy for each
kind, with a `Rule` for each of its parts and a `min_hidden` for the whole value. A rule's
`standard` positions make the standard mask, its `extra` ones may show to tell entries apart, and
all others are forbidden. Its `min_hidden` comes before both.

```stet
import local/partialmask { EmailPolicy, Entry, Policies, Rule, common_policies }

fn main() {
  email = EmailPolicy {
    name: Rule { standard: [:first(1)], extra: [:last(2)], min_hidden: 3 },
    domain: Rule { standard: [:last(4)], extra: [:first(2)] },
    min_hidden: 8,
  }

  entries = ["maria@gmail.com", "maria@yahoo.com"].map(value => Entry { kind: :email, value })
  masked = partialmask.mask(entries, Policies { ..common_policies, email })
  for label in masked.labels { Console.print(label.text) }
}
```
```text
m••••@g••••.com
m••••@y••••.com
```
Positions are `:all`, `:first(n)`, `:last(n)`, and the single ones `:from_start(i)` and
`:from_end(i)`, which count from 0. `common_policies` has these rules:

| Kind | Part | Standard | Extra | Hidden in the part | Hidden in all |
|-|-|-|-|-|-|
| card | `issuer`, the first six digits | | all | | 6 |
| | `account` | last 4 | | | |
| phone | `country_code`, if there's a + or a home gives one | all | | | 5 |
| | `number` | last 2 | last 4, first 3 | 5 | |
| email | `name` | first 1 | first 3, last 2 | 2 | 1 |
| | `domain` | all | | | |

Whatever the policy, a label shows each part's length, a number's punctuation and an address's @.

## Earlier masks
An entry's `earlier` may have this package's labels, or another system's masks. They hide with `•`
or `*`, or in a number with `x` or `X`. A single run of those may have any length, as in `**** 1234`
or `j***@example.com`. A mask with several runs needs one mark for each character.

For a number with a country code, a mask with no + may leave the code out, or have a trunk prefix in
its place: 0, 8 or the home's. It may have 00 or the home's exit code for the +. Any mask may have a
(0) after the code. Those digits may be shown or hidden. If a mask fits in several ways, they all
count.

If a value's earlier masks may already have shown more than the policy allows, say because the
policy was tightened, the value is **overexposed.** The call doesn't fail. The label has only those
characters of the standard mask that an earlier mask surely showed, which may be none, and it ties
with any entry that neither those nor its details tell it from.

### Masks that can't be read
A mask that's blank, or doesn't line up with its value, doesn't fail the call. Its entry's label
lists it in `unreadable_masks`, which has indexes into that entry's `earlier`. They count from 0 and
are in rising order, and the list is empty if every mask was read. It holds no text, so you can log
it.

```stet
import local/partialmask { Entry, common_policies }

fn main() {
  cards = [
    Entry { kind: :card, value: "4111 1111 1111 1234", earlier: ["**** 1234", "ending in 1234"] },
    Entry { kind: :card, value: "5500 0000 0000 0004", earlier: ["ending in 0004"] },
  ]

  for label in partialmask.mask(cards, common_policies).labels {
    Console.print("{label.text}, can't read {label.unreadable_masks}")
  }
}
```
```text
•••• •••• •••• 1234, can't read [1]
•••• •••• •••• ••••, can't read [0]
```
A blank mask showed nothing, but any other that can't be read **may have shown the whole value.** So
unless the policy allows that, the value is overexposed in every entry that has it.

To mend a record, rewrite the mask to show the same characters in a form above, such as `**** 0004`.
Only delete it if it showed nothing of the value, since what it showed then no longer counts.

## Details
An entry may have details, such as an expiry or a nickname. Each kind's policy names its
`standard_details`, which always show, and its `extra_details`, best first, which show only where
they're needed. Any other detail is ignored, and a policy lists none unless it says so. In
`common_policies`, `nickname` is standard for every kind, and cards have the extras `expiry`, then
`holder`.

```stet
import local/partialmask { Detail, Entry, common_policies }

fn card(value: Str, expiry: Str, nickname: Str) -> Entry {
  details = [Detail { name: "expiry", text: expiry }, Detail { name: "nickname", text: nickname }]
  Entry { kind: :card, value, details }
}

fn main() {
  cards = [
    card("4111 1111 1111 1234", "04/27", "Groceries"),
    card("4111 1111 1111 1234", "09/30", ""),
    card("5500 0000 0000 0004", "01/28", "My 5500"),
  ]

  for label in partialmask.mask(cards, common_policies).labels {
    var line = copy label.text  // This alone is what you save and pass back.
    for detail in label.details { line.add(", {detail.name}: {detail.text}") }
    for name in label.withheld { line.add(" (choose another {name})") }
    Console.print(line)
  }
}
```
```text
•••• •••• •••• 1234, nickname: Groceries, expiry: 04/27
•••• •••• •••• 1234, expiry: 09/30
•••• •••• •••• 0004 (choose another nickname)
```
Names are matched exactly, and a label's details come in the policy's order, with the standard ones
first. A character can't be taken back, so an extra detail is shown before an extra character is.
Details don't count against `min_hidden`, so an overexposed entry shows them too.

A detail is **withheld** if it has either of these from any value in the call, ignoring case and
Unicode normal form:
- four of the value's characters in a row, counting only the letters and digits of both
- an address's whole name as one of its words, which are its runs of letters and digits

A match only counts if that value's label, with no extra characters, would hide some of it. So for
the first card above, `Visa 1234` shows and `Visa 41-11` is withheld. A withheld detail counts as
missing, and the label gives just its name. In both details and values, a decimal digit of any
script counts here as the 0 to 9 that it stands for, and a full-width letter as the plain one. A
detail that shows keeps its own script.

In a detail's text, each run of spaces of any kind and control characters becomes one plain space,
with none at the ends. It's shown and compared that way, and is missing if nothing is left. A shown
detail keeps U+200C, U+200D and U+FE0F, which shape emoji and the letters of scripts such as
Persian, except where they would begin it or follow a space. Other invisible characters go, and all
of them are ignored in comparing and withholding. Case and Unicode normal form don't tell two
details apart either.

## A home for phone numbers
A number's text can't say which country it's in, so give a `home`: a country code, a trunk prefix
(`""` if there's none) and an exit code. America's are 1, 1 and 011.

```stet
import local/partialmask { Entry, Home, common_policies }

fn main() {
  britain = Home { country_code: "44", trunk_prefix: "0", exit_code: "00" }
  numbers = ["+44 7700 900123", "07700 900123", "07700 900223"]
  entries = numbers.map(value => Entry { kind: :phone, value })
  masked = partialmask.mask(entries, common_policies, home: britain)
  for at, label in masked.labels {
    Console.print(if masked.is_tied(at) { "{label.text} (tied)" } else { label.text })
  }
}
```
```text
+44 •••• •••123 (tied)
+44 •••• •••123 (tied)
+44 •••• •••223
```
A number with no + is read by the first of these that applies:

| It begins with | How it's read | In Britain | Is |
|-|-|-|-|
| the exit code | That stands for the + | `0033 1 23 45 67 89` | `+33 1 23 45 67 89` |
| the trunk prefix | The home's code takes its place | `07700 900123` | `+44 7700 900123` |
| the home's country code | As with no home | `447700900123` | `447700900123` |
| anything else | The home's code goes in front | `7700 900123` | `+44 7700 900123` |

Except in the third case, it's then the same value as its + form, and its label is in that form.
Labels that were made without a home still count. Once you give a home, keep giving the same one,
since without it a label in the + form may no longer be readable.

With or without a home, the (0) of `+44 (0)7700 900123` is no part of the number, and its label
leaves it out. A country code is written without gaps or brackets inside it, so
`+38 (067) 123-45-67` gets `+380 (••) •••-••-67`.

## Limits
### Values
- **Pass bare addresses.** All that follows an address's last @ is its domain, so
  `mailto:john@x.com?cc=john` gets `m••••••••••@x.com?cc=john`.
- **Full-width signs in a number fail the call,** as in `＋81 90 1234 5678` and `090－1234－5678`. So
  does the minus sign, U+2212. A number may only have the digits 0 to 9, spaces, dashes, dots,
  slashes, round brackets and a phone number's +.
- **Texts that only look alike count as different,** such as a Latin and a Cyrillic a. So two labels
  may read the same and not tie.

### Phone numbers
Saving every number with its + avoids the first three of these.
- **With no home,** a number with and without its prefix is two values. If `+1 415 555 0134` and
  `415 555 0134` are both listed, each keeps the policy with its own history, but together they may
  show more than it allows.
- **A number that begins with the home's country code** may or may not include that code. So even in
  Britain, `447700900123` and `+44 7700 900123` are two values, with the same risk.
- **A number that can't be dialed at home as it's written** is misread. It can then be told from its
  own + form, and show more than the policy allows, even a forbidden digit. That's a number:
  - with no area code, such as `7946 0018` in Britain
  - with another country's exit code, such as `0044 7700 900123` in America
  - saved without its trunk prefix, whose area code begins the same way. Russia's prefix is 8, so
    `812 555-01-34` is taken for `+7 12 555-01-34`.
- **A bare 0 after the country code** is kept, since in Italy it belongs to the number, while a (0)
  is always dropped. So `+44 07700 900123` and `+44 7700 900123` are two values, with the same risk,
  and so are `+39 06 1234 5678` and `+39 (0)6 1234 5678`.

### Earlier masks
- **Only the masks that you pass in count.** The package can't allow for one that you've lost.
- **A receipt's usual mask overexposes a 15-digit card.** `378282*****0005` leaves five digits
  hidden, and the common policy asks for six. So `3782 822463 10005` then shows no extra digit, and
  ties with `4111 1111 1111 0005`.
- **A mask that only lines up by chance is believed,** so it may have shown other positions than
  those that count. NOTES.md has the cases.

### Withholding details
- **Shorter or disguised runs get through,** such as `411`, `4a1b1c1` or `four one one one`. So does
  a short name with punctuation, such as `j.d` for j.d@x.com.
- **A short name gets through in a detail that has no spaces between its words,** as in Chinese. So
  王伟@example.com shows the nickname `王伟的邮箱`.
- **Chance matches are withheld,** such as the expiry `04/27` if a card hides the digits 0427, or
  the holder `Ann Lee` if ann@x.com is in the call.
- **Withholding confirms a guess.** Someone who can try many nicknames, and see which are withheld,
  can work out the hidden characters one at a time. Limit those tries as you would a password's.

### Time
When about eight or more entries are linked by ties that could be broken, even through one entry or
by a detail, the search for the best labels may stop at `max_steps`. That's an optional third
argument of `mask`, and is 100,000 unless you give it. `is_optimal` is then false, and everything
else here still holds. If nothing permitted could tell a new value from any entry that it collides
with, as with `••@x.com`, adding it changes no other label, nor `is_optimal`, unless it causes a
detail to be withheld.

In an optimized build, five cards with the same last four take about 0.5 ms, ten take 0.15 s and a
thousand take 0.6 s. If a policy lets a whole name show, the time can grow with the square of its
length, so limit that where people type it.

## What's proved
These hold for every call of `mask`, with any entries, policies, `max_steps` and home. A value's
*history* is the earlier masks of all the entries that have that value, and no others.
- A label's text is its own entry's value, with a bullet for each hidden character. All else in it
  is a number's punctuation or an address's @.
- A label never shows a position that its kind's policy forbids. It hides as many characters as the
  policy asks, in each part and in all, or every character where there are fewer.
- Entries with one value all show the same positions.
- A label and its value's history together show no more than the policy allows, unless the history
  already does by itself. `is_overexposed` is true exactly then, and the text only repeats
  characters that count as shown by a readable mask. That the mask really showed them is only
  tested.
- A label lists exactly those of its own entry's earlier masks that can't be read, in rising order.
  A blank one counts as showing nothing, and any other as perhaps showing the whole value. So the
  rule above holds whatever it really showed.
- Each detail that a label shows is its own entry's, is listed in its kind's policy and isn't empty.
- A listed detail is withheld exactly when a match is found for it in any value of the call, and
  then it isn't shown. Every other standard one that isn't empty is shown. Finding a match is only
  tested.
- The ties are exactly the pairs of one kind whose labels show no differing character in one place,
  and no differing detail of one name. NOTES.md says how parts of different lengths line up.
- The call fails exactly when the home is refused, a value can't be read, or an entry has two
  details of one name, and it names the one at fault. So an earlier mask never fails it.
- A number's characters are the digits of its text, in order, and a card's issuer is the first six.
  A phone number's text may be rewritten first, but only if it has a (0), or has a home and no +.
- An earlier mask is read exactly when it fits its value in a way that's described above and in
  NOTES.md. Every way that it fits counts toward the history.

The proofs leave these things out:
- **They take a value as it was read.** Tidying its text, rewriting a phone number, finding its
  country code or prefix, and splitting an address are only tested. Two spellings that are read as
  two values each keep the policy, but together may not. A number that a home misreads may show a
  forbidden digit.
- **They take an earlier mask at its word.** They say nothing of one that only lines up by chance.
- **They don't say that a label shows enough, or no more than it needs to.** A label of nothing but
  bullets would pass them. The standard mask, the breaking of ties and `is_optimal` are only tested.
- **They don't rule out a panic,** or a search that never ends.

## What's only tested
- The right values and homes are accepted, and a label has the punctuation that its value had.
- If a phone number's brackets pair up, so do its label's.
- A phone number is put in its + form and loses its (0), so that its spellings are one value and
  keep the policy together.
- A label that was made without a home, or that has a (0), is read and counts what it showed.
- Invisible characters are dropped, and an address's parts, case and accents are read rightly. Those
  decide which entries have the same value, and which masks are blank.
- The runs and names that a detail has and a standard mask hides are found, in any script's digits
  or in full width.
- A detail's text is tidied, its case is ignored, and a label's details are in order.
- The right numbers have a country code, of the right length, and one with no + is tried with each
  prefix that it may have.
- `common_policies` is as it's described above, and `is_tied` agrees with `ties`.
- Masks that are written as other systems write them count as no less than they showed, and as
  surely showing no more. This package's labels read back as just what they show.
- A phone number's prefix doesn't tell it from a number of another length.
- The right things are chosen to show. A plain model checks these on short cards, phone numbers and
  addresses, alone and mixed, with and without details and masks that can't be read:
  - A label has as much of the standard mask as is safe, and no extra character or detail that it
    could do without.
  - Showing more can't break a reported tie, and trying every choice can't beat optimal labels.
  - Asking again with the last labels as earlier masks reveals no new character.
  - A new value that nothing could tell from those it collides with leaves the other labels alone.
  - Among different values with no details, forbidden characters have no effect on the answer, apart
    from a country code's, which set its length.

To check all of this, run `stet prove --thorough` and `stet test --thorough --scripts` in this
folder. AGENTS.md says where the code and the tests are.
