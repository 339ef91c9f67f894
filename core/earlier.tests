import ./histories { History }
import ./values { Kind }

fn shown_by(kind: Kind, text: Str, mask: Str) -> List<Int>? {
  spelling = values.parse(kind, text) else panic("the test's value is valid")
  Set.of(try positions_shown(spelling.value, mask)).keys().sorted()
}

const card = "4111 2222 3333 1234"

test "a full-length mask is read by position, whatever its punctuation" {
  expect shown_by(:card, card, each("•1•• 2••• •••• •••4", "x1xx-2XXX-*******4")) == [1, 4, 15]
  expect shown_by(:email, "anna@x.org", " A•n*@•.••g ") == [0, 2, 5, 8]
  expect shown_by(:card, card, card)?.size == 16
}

test "a pasted mask may have invisible characters" {
  expect shown_by(:card, card, "\u{202a}**** 12\u{200b}34\u{202c}") == [12, 13, 14, 15]
  expect shown_by(:email, "anna@x.org", "\u{a0}a\u{200b}***@***") == [0]
}

test "one run of stars may have any length" {
  expect shown_by(:card, card, each("*1234", "•••• 1234")) == [12, 13, 14, 15]
  expect shown_by(:email, "anna@x.org", "a*******a@*g") == [0, 3, 8]
  expect shown_by(:email, "al@x", "a***l@*") == [0, 1]
}

test "a mask that's in doubt, or of another value, is refused" {
  mask = each("", "1234", "*9999", "*22*", "ending in 1234", "4111 2222 3333 1234 * 4")
  expect shown_by(:card, card, mask) is none
  expect shown_by(:email, "anna@x.org", each("a***", "b***@x.org", "*n*@x.org", "a***@y.org"))
    is none
}

test "a phone's mask may leave out the country code" {
  expect shown_by(:phone, "+1 415 555 0134", "(415) •••-•••4") == [1, 2, 3, 10]
  expect shown_by(:phone, "+33 3 12 34 56 78", "3***") == [0, 2]
  expect shown_by(:phone, "+33 3 12 34 56 78", "+3***") == [0]
}

test "a phone's mask may have a plus that the number lacks, or leave out only the plus" {
  expect shown_by(:phone, "415 555 0134", "+* *** *** 0134") == [6, 7, 8, 9]
  expect shown_by(:phone, "+1 415 555 0134", "1-415-xxx-xxxx") == [0, 1, 2, 3]
}

test "a phone's mask may have 00 in place of the plus" {
  expect shown_by(:phone, "+44 7700 900123", "0044 7*** ****23") == [0, 1, 2, 10, 11]
  expect shown_by(:phone, "+39 0030030", "003***") == [0, 2, 3, 4]
}

test "a number with no plus may still begin with a country code" {
  expect shown_by(:phone, "919876543210", "9XXXXXXX10") == [0, 2, 10, 11]
  expect shown_by(:phone, "919876543210", "9•••••••••10") == [0, 10, 11]
  expect shown_by(:phone, "919876543210", "98XXXXXX10") is none
  expect shown_by(:phone, "0300 123 4567", "0***") == [0]
  expect shown_by(:phone, each("4", "44"), "4***") == [0]
}

fn surely_shown_by(kind: Kind, text: Str, mask: Str) -> List<Int> {
  spelling = values.parse(kind, text) else panic("the test's value is valid")
  var history = History {}
  _ = history.add_masks([mask], spelling.value, none)
  history.surely_seen.keys().sorted()
}

test surely_shown_by {
  :card, "4111 2222 3333 1234", "41*34"        => [0, 1, 14, 15]
  :phone, "+1 415 555 0134", "+1 4** *** **34" => [0, 1, 9, 10]
  :phone, "+1 415 555 0134", "4** *** **34"    => [9, 10]
  :phone, "415 555 0134", "4•• ••• ••34"       => [0, 8, 9]
  :phone, "91234 56789", "+91 XXXXXX89"        => [8, 9]
  :phone, "+1 555 0134", "555 0134"            => [1, 2, 3, 4, 5, 6, 7]
  :email, "a*b@x", "a*b@*"                     => [0, 2]
}

test "an address's own star counts as shown" { expect shown_by(:email, "a*b@x", "•*•@•") == [1] }

test "a phone's mask may have a trunk prefix, or a 00 that's hidden" {
  number = "+44 7700 900123"
  expect shown_by(:phone, number, each("07*** ***123", "*7*** ***123", "8 7*123")) == [2, 9, 10, 11]
  expect shown_by(:phone, number, "**4* **** ****23") == [0, 10, 11]
  expect shown_by(:phone, number, each("97*** ***123", "08*** ***123", "+07*** ***123")) is none
}

test "a phone's mask may have a (0), shown or hidden" {
  mask = "{each("+44", "44", "0044")} ({each("0", "•", "*")})7••• ••••23"
  expect shown_by(:phone, each("+44 7700 900123", "+44 (0)7700 900123"), mask) == [0, 1, 2, 10, 11]
}

test "a 0 that may be a (0) counts, but is only sure in one of our labels" {
  number = "+39 06 1234 5678"
  expect shown_by(:phone, number, "+39 (0)***78") == [0, 1, 2, 10, 11]
  expect surely_shown_by(:phone, number, "+39 (0)***78") == [0, 1, 10, 11]
  expect surely_shown_by(:phone, number, "+39 0• •••• ••78") == [0, 1, 2, 10, 11]
}

test "a number's label reads back as the positions that it shows" (
  digits: [u8; 9],
  shown: List<u8>,
) {
  (kind, prefix) = each((Kind.card, ""), (Kind.phone, ""), (Kind.phone, "+"))
  value = prefix + digits.map(digit => "{digit % 10}").join(each("", "-"))
  expect_reads_back(kind, value, shown)
}

test "an address's label reads back as the positions that it shows" (name: Text, shown: List<u8>) {
  odd = each("", "*", "@", "\u{301}", "🇳🇴🇸🇪", "İ", "क्षि", "한")
  expect_reads_back(:email, "{odd}{name}{odd}@x.org", shown)
}

fn expect_reads_back(kind: Kind, text: Str, picks: [u8]) {
  spelling = values.parse(kind, text) else return
  value = spelling.value
  shown = Set.of(picks.map(pick => Int(pick) % value.size()))
  characters = List<Text>.filled_by(value.size(), at => {
    if shown.has(at) { value.characters[at] } else { bullet }
  })

  expect positions_shown(value, spelling.layout.fill(characters)) is some(found)
    and Set.of(found) == shown
}
