fn parts(kind: Kind, text: Str) -> Text? {
  value = (try parse(kind, text)).value
  "{value.part(:head).join("")}|{value.part(:tail).join("")}"
}

test "a card is an issuer and an account" {
  expect parts(:card, each("4111 1122 3333 1234", " 4111-1122-3333-1234\n")) == "411111|2233331234"
}

test "a phone number has a country code only after a plus" {
  expect parts(:phone, "+1 (415) 555-0134") == "1|4155550134"
  expect parts(:phone, "(+44) 7700 900123") == "44|7700900123"
  expect parts(:phone, "+353851234567") == "353|851234567"
  expect parts(:phone, "+420 601 123 456") == "420|601123456"
  expect parts(:phone, "\u{202a}415\u{2011}555\u{a0}0134\u{202c}") == "|4155550134"
}

test "an address is the same in any case and normal form" {
  spelling = each("ZOË@Example.com", "zoe\u{308}@example.com", "zo\u{200b}ë@example.com")
  expect parts(:email, spelling) == "zoë|example.com"
}

test "an address is the same whichever of case and accents comes first" {
  expect parts(:email, "I\u{307}J\u{30c}@x") == parts(:email, "İǰ@x")
}

test "an address ends at its last @, and loses any spaces around it" {
  expect parts(:email, "\u{a0}\"a@b\"@x.org\u{2003}") == "\"a@b\"|x.org"
  expect parse(:email, each("a\u{a0}b@x", "a@x\u{3000}y")) is none
}

test "a letter and its accents are one character" {
  expect parse(:email, "q\u{308}x@y")?.value.head_size == 2
}

test "text of another kind is refused" {
  expect parse(:card, each("", "123456", "+4111111111111111", "4111 •••• 1111", "41111111x"))
    is none
  expect parse(:phone, each("", "+", "+1", "+44", "1+2", "++123", "555 0134 x2")) is none
  expect parse(:email, each("", "ann", "@x", "ann@", "a b@x", "a•@x", "a\u{1b}@x")) is none
}

test "a layout puts the punctuation back" {
  (kind, text) =
    each((Kind.card, "3782 822463 10005"), (Kind.phone, "+1 (415)"), (Kind.email, "a.b@c.d"))
  expect parse(kind, text) is some(read) and read.layout.fill(read.value.characters) == text
}

test "any text is read or refused" (kind: Kind, text: Text) {
  spelling = parse(kind, text) else return
  expect parse(kind, spelling.layout.fill(spelling.value.characters)) == spelling
}

test "a country code is set off from its number" {
  expect parse(:phone, each("+447700900123", "+4 47700900123")) is some(read)
    and read.layout.fill(read.value.characters) == "+44 7700900123"
  expect parse(:phone, "+3 5-3851234567") is some(irish)
    and irish.layout.fill(irish.value.characters) == "+353 851234567"
}

// Written out code by code from the ITU's list, where the table under test has ranges.
const short_country_codes = """
  1 7 20 27 30 31 32 33 34 36 39 40 41 43 44 45 46 47 48 49 51 52 53 54 55 56 57 58
  60 61 62 63 64 65 66 81 82 84 86 90 91 92 93 94 95 98
  """

test "every country code has its length" {
  digits = "{each(100..=999)}5550134"
  code =
    short_country_codes.words().first_where(short => digits.starts_with(short)) else digits[..3]
  expect parts(:phone, "+{digits}") == "{code}|{digits[code.size..]}"
}

fn tail_starts_of(kind: Kind, text: Str) -> List<Size> {
  (parse(kind, text) else panic("the test's value is valid")).value.tail_starts()
}

test tail_starts_of {
  :card, "8000 1234 5678 9010" => [6]
  :phone, "+81 3 1234 5678"    => [2]
  :phone, "1 415 555 0134"     => [0, 1]
  :phone, "353 85 123 4567"    => [0, 3]
  :phone, "07700 900123"       => [0, 1]
  :phone, "8 916 555 0134"     => [0, 1, 3]
  :phone, "0044 7700 900123"   => [0, 1, 4]
  :phone, "00"                 => [0, 1, 2]
  :phone, "44"                 => [0, 2]
}

fn rewritten(text: Str, home: Home? = none) -> Text? {
  spelling = try parse(:phone, text, home)
  spelling.layout.fill(spelling.value.characters)
}

test "a (0) straight after the country code is left out" {
  expect rewritten(each("+44 (0)7700", "+44(0)7700", "+44 (0) 7700", "+44(0) 7700")) == "+44 7700"
  expect rewritten("(+44) (0)20-7946") == "(+44) 20-7946"
  expect rewritten("+1 (0) (415) 555") == "+1 (415) 555"
  expect rewritten("+44 (0)") is none
}

test "any other 0 is one of the number's digits" {
  text = each("+44 07700", "+44 (020) 7946", "+44 7(0)700", "(0)7700", "44 (0)7700")
  expect rewritten(text) == text
}

fn rewritten_at(country_code: Str, trunk_prefix: Str, exit_code: Str, text: Str) -> Text {
  rewritten(text, Home { country_code, trunk_prefix, exit_code }) else "refused"
}

test rewritten_at {
  "44", "0", "00", "(020) 7946-0958"  => "+44 (20) 7946-0958"
  "44", "0", "00", "(0)20 7946"       => "+44 20 7946"
  "44", "0", "00", "(0 20) 7946"      => "+44 (20) 7946"
  "44", "0", "00", "20.7946"          => "+44 20.7946"
  "44", "0", "00", "(0033) 1 23"      => "(+33) 1 23"
  "44", "0", "00", "(00) 33 (0)1 23"  => "+33 1 23"
  "44", "0", "00", "+33 1 23"         => "+33 1 23"
  "44", "0", "00", "4 4 7700"         => "4 4 7700"
  "44", "0", "00", "0 x 7700"         => "refused"
  "44", "0", "00", "0+7700"           => "refused"
  "1", "1", "011", "1-415-555"        => "+1-415-555"
  "1", "1", "011", "1\u{a0}(415) 555" => "+1\u{a0}(415) 555"
  "1", "1", "011", "011 (44) 20"      => "+(44) 20"
  "7", "8", "810", "8 (916) 555"      => "+7 (916) 555"
  "7", "8", "810", "8-10-44-20"       => "+44-20"
  "7", "8", "810", "8 (10) 44 20"     => "+44 20"
  "36", "06", "00", "0 (6 1) 234"     => "+36 (1) 234"
}

test "a home has no bearing on a card or an address" (text: Text) {
  home = Home { country_code: "44", trunk_prefix: "0", exit_code: "00" }
  (kind, value) = each((Kind.card, "0044 (0)7700 9001"), (Kind.email, "00(0)@x{text}"))
  expect parse(kind, value, home) == parse(kind, value)
}
