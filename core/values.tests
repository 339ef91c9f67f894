fn parts(kind: Kind, text: Str) -> Text? {
  value = (try parse(kind, text)).value
  "{value.part(:head).join("")}|{value.part(:tail).join("")}"
}

test "a card is an issuer and an account" {
  expect parts(:card, each("4111 1122 3333 1234", " 4111-1122-3333-1234\n")) == "411111|2233331234"
}

test "a phone number has a country code only after a plus" {
  expect parts(:phone, "+1 (415) 555-0134") == "1|4155550134"
  expect parts(:phone, "(+44) 7700 900123") == "44|7700900123"
  expect parts(:phone, "+353851234567") == "353|851234567"
  expect parts(:phone, "+420 601 123 456") == "420|601123456"
  expect parts(:phone, "\u{202a}415\u{2011}555\u{a0}0134\u{202c}") == "|4155550134"
}

test "an address is the same in any case and normal form" {
  spelling = each("ZOË@Example.com", "zoe\u{308}@example.com", "zo\u{200b}ë@example.com")
  expect parts(:email, spelling) == "zoë|example.com"
}

test "an address is the same whichever of case and accents comes first" {
  expect parts(:email, "I\u{307}J\u{30c}@x") == parts(:email, "İǰ@x")
}

test "an address ends at its last @, and loses any spaces around it" {
  expect parts(:email, "\u{a0}\"a@b\"@x.org\u{2003}") == "\"a@b\"|x.org"
  expect parse(:email, each("a\u{a0}b@x", "a@x\u{3000}y")) is none
}

test "a letter and its accents are one character" {
  expect parse(:email, "q\u{308}x@y")?.value.head_size == 2
}

test "text of another kind is refused" {
  expect parse(:card, each("", "123456", "+4111111111111111", "4111 •••• 1111", "41111111x"))
    is none
  expect parse(:phone, each("", "+", "+1", "+44", "1+2", "++123", "555 0134 x2")) is none
  expect parse(:email, each("", "ann", "@x", "ann@", "a b@x", "a•@x", "a\u{1b}@x")) is none
}

test "a layout puts the punctuation back" {
  (kind, text) =
    each((Kind.card, "3782 822463 10005"), (Kind.phone, "+1 (415)"), (Kind.email, "a.b@c.d"))
  expect parse(kind, text) is some(read) and read.layout.fill(read.value.characters) == text
}

test "any text is read or refused" (kind: Kind, text: Text) {
  spelling = parse(kind, text) else return
  expect parse(kind, spelling.layout.fill(spelling.value.characters)) == spelling
}

fn tail_starts_of(kind: Kind, text: Str) -> List<Size> {
  (parse(kind, text) else panic("the test's value is valid")).value.tail_starts()
}

test tail_starts_of {
  :card, "8000 1234 5678 9010" => [6]
  :phone, "+81 3 1234 5678"    => [2]
  :phone, "1 415 555 0134"     => [0, 1]
  :phone, "353 85 123 4567"    => [0, 3]
  :phone, "07700 900123"       => [0, 1]
  :phone, "8 916 555 0134"     => [0, 1, 3]
  :phone, "0044 7700 900123"   => [0, 1, 4]
  :phone, "00"                 => [0, 1, 2]
  :phone, "44"                 => [0, 2]
}

test "a home has no bearing on a card or an address" (text: Text) {
  home = Home { country_code: "44", trunk_prefix: "0", exit_code: "00" }
  (kind, value) = each((Kind.card, "0044 (0)7700 9001"), (Kind.email, "00(0)@x{text}"))
  expect parse(kind, value, home) == parse(kind, value)
}
