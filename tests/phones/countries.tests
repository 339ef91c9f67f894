// The countries that the tests' phone numbers are in, and the prefixes that they're written with.

import partialmask { Home }

// Numbers are drawn from the few digits that a country's prefixes make easiest to misread. The
// tests that never give a home use `two_digits`, and leave out the countries that have none, since
// only a home would make their prefixes known.
pub table Country | code: Str | trunk: Str | exit: Str | digits: Str | two_digits: Str {
  america         | "1"       | "1"        | "011"     | "14"        | "41"
  russia          | "7"       | "8"        | "810"     | "789"       | "87"
  hungary         | "36"      | "06"       | "00"      | "36"        | ""
  italy           | "39"      | ""         | "00"      | "03"        | "03"
  switzerland     | "41"      | "0"        | "00"      | "41"        | "41"
  britain         | "44"      | "0"        | "00"      | "47"        | "41"
  australia       | "61"      | "0"        | "0011"    | "16"        | ""
  slovakia        | "421"     | "0"        | "00"      | "04"        | "41"
}

pub const countries_for_no_home: List<Country> =
  Country.all.filter(country => not country.two_digits.is_empty())

pub fn Country.home(self) -> Home {
  Home { country_code: @code, trunk_prefix: @trunk, exit_code: @exit }
}

// How a number is saved, or written in a mask, when there's no home.
pub type PhoneForm = with_plus | without_plus | without_code | with_trunk | with_exit_code

pub fn PhoneForm.prefix(self, country: Country) -> Text {
  match self {
    :with_plus | :without_plus => country.code
    :without_code => ""
    // America's trunk prefix is its code, so `without_plus` already writes a number that way.
    :with_trunk => if country.trunk == country.code { "" } else { country.trunk }
    :with_exit_code => "00{country.code}"
  }
}

pub fn PhoneForm.write(self, country: Country, number: Str) -> Text {
  "{if self is :with_plus { "+" } else { "" }}{@prefix(country)}{number}"
}
