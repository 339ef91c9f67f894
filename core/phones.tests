import ./values

fn rewritten(text: Str, home: Home? = none) -> Text? {
  spelling = try values.parse(:phone, text, home)
  spelling.layout.fill(spelling.value.characters)
}

test "a country code is set off from its number" {
  expect rewritten(each("+447700900123", "+4 47700900123")) == "+44 7700900123"
  expect rewritten("+3 5-3851234567") == "+353 851234567"
}

// Written out code by code from the ITU's list, where the table under test has ranges.
const short_country_codes = """
  1 7 20 27 30 31 32 33 34 36 39 40 41 43 44 45 46 47 48 49 51 52 53 54 55 56 57 58
  60 61 62 63 64 65 66 81 82 84 86 90 91 92 93 94 95 98
  """

test "every country code has its length" {
  digits = "{each(100..=999)}5550134"
  code =
    short_country_codes.words().first_where(short => digits.starts_with(short)) else digits[..3]
  expect parse("+{digits}") is some(number)
    and number.code_size == code.size
    and number.digits.join("") == digits
}

test "a (0) straight after the country code is left out" {
  expect rewritten(each("+44 (0)7700", "+44(0)7700", "+44 (0) 7700", "+44(0) 7700")) == "+44 7700"
  expect rewritten("(+44) (0)20-7946") == "(+44) 20-7946"
  expect rewritten("+1 (0) (415) 555") == "+1 (415) 555"
  expect rewritten("+44 (0)") is none
}

test "any other 0 is one of the number's digits" {
  text = each("+44 07700", "+44 (020) 7946", "+44 7(0)700", "(0)7700", "44 (0)7700")
  expect rewritten(text) == text
}

fn rewritten_at(country_code: Str, trunk_prefix: Str, exit_code: Str, text: Str) -> Text {
  rewritten(text, Home { country_code, trunk_prefix, exit_code }) else "refused"
}

test rewritten_at {
  "44", "0", "00", "(020) 7946-0958"  => "+44 (20) 7946-0958"
  "44", "0", "00", "(0)20 7946"       => "+44 20 7946"
  "44", "0", "00", "(0 20) 7946"      => "+44 (20) 7946"
  "44", "0", "00", "20.7946"          => "+44 20.7946"
  "44", "0", "00", "(0033) 1 23"      => "(+33) 1 23"
  "44", "0", "00", "(00) 33 (0)1 23"  => "+33 1 23"
  "44", "0", "00", "+33 1 23"         => "+33 1 23"
  "44", "0", "00", "4 4 7700"         => "4 4 7700"
  "44", "0", "00", "0 x 7700"         => "refused"
  "44", "0", "00", "0+7700"           => "refused"
  "1", "1", "011", "1-415-555"        => "+1-415-555"
  "1", "1", "011", "1\u{a0}(415) 555" => "+1\u{a0}(415) 555"
  "1", "1", "011", "011 (44) 20"      => "+(44) 20"
  "7", "8", "810", "8 (916) 555"      => "+7 (916) 555"
  "7", "8", "810", "8-10-44-20"       => "+44-20"
  "7", "8", "810", "8 (10) 44 20"     => "+44 20"
  "36", "06", "00", "0 (6 1) 234"     => "+36 (1) 234"
}
