// Writes one phone number, and its masks, in each of the ways that people do. The writer knows
// which of the number's digits each mark stands for, and calls none of the package's code.

import partialmask { Home }
import random { Rng }
import ../drawing { pick, pick_many }
import ../helpers { characters_of }
import ./countries { Country }

// A position counts the digits of the code, and then those of the rest.
pub data Number { code: Text, rest: Text }

pub fn draw_number(edit rng: Rng, country: Country) -> Number {
  rest = pick_many(edit rng, characters_of(country.digits), 4 + rng.below(7))
  Number { code: country.code, rest: rest.join("") }
}

// What comes before the rest of a number, with a C for its country code.
const plus_prefixes: List<Text> = ["+C ", "+C", "+C (0)", "+C(0) ", "(+C) (0)-"]
const mask_prefixes: List<Text> = ["+C ", "+C (0)", "C ", "C (0)", "", "0", "8 ", "00C ", "00C (0)"]

pub fn mask_prefixes_at(home: Home?) -> List<Text> {
  local = home else return mask_prefixes
  mask_prefixes + [trunk_of(local), "{local.exit_code} C ", "{local.exit_code} C (0)"]
}

// To show America's trunk prefix is to show its code.
fn trunk_of(home: Home) -> Text {
  if home.trunk_prefix == home.country_code { "C " } else { home.trunk_prefix }
}

// The ways to save a number that leave no doubt which number it is.
pub fn Number.prefixes_at(self, home: Home?) -> List<Text> {
  local = home else return plus_prefixes
  var prefixes = plus_prefixes + ["{local.exit_code}C", "({local.exit_code} C) (0)"]
  if local.country_code != @code { return prefixes }

  if not local.trunk_prefix.is_empty() {
    trunk = trunk_of(local)
    if not "{local.trunk_prefix}{@rest}".starts_with(local.exit_code) { prefixes.push(trunk) }
    if not "{local.trunk_prefix}0{@rest}".starts_with(local.exit_code) {
      prefixes.push("{trunk}(0)")
    }
  }

  others = [local.exit_code, local.trunk_prefix, local.country_code]
  if not others.any(other => not other.is_empty() and @rest.starts_with(other)) {
    prefixes.push("")
  }

  prefixes
}

// Half of the homes are in the number's own country.
pub fn each_home(edit rng: Rng, country: Country) -> Home? {
  other = pick(edit rng, Country.all)
  each(none, some((if rng.below(2) == 0 { country } else { other }).home()))
}

// Each character of a number as it's written, with its position if it's one of the number's own.
fn Number.spell(self, prefix: Str) -> List<(Char, Int?)> {
  var spelled = List<(Char, Int?)>()
  for c in prefix.chars {
    if c != 'C' {
      spelled.push((c, none))
      continue
    }

    for at, digit in @code.char_list() { spelled.push((digit, at)) }
  }

  for at, digit in @rest.char_list() { spelled.push((digit, @code.size + at)) }
  spelled
}

pub fn Number.write(self, prefix: Str) -> Text { "{prefix.replace("C", @code)}{@rest}" }

pub data EarlierMask { text: Text = "", shown: Set<Int> = Set() }

// Hides each digit with a mark of its own, prefix and all, or else the middle with one run of
// stars.
pub fn draw_earlier_mask(edit rng: Rng, number: Number, prefix: Str) -> EarlierMask {
  spelled = number.spell(prefix)
  has_one_run = rng.below(2) == 0
  run_start = rng.below(spelled.size) + (prefix.find('+') else -1) + 1
  run_end = max(run_start, spelled.size - rng.below(5))

  var mask = EarlierMask {}
  for at, (c, position) in spelled {
    if has_one_run and at == run_start { mask.text.add("*".repeat(1 + rng.below(12))) }
    if has_one_run and run_start <= at < run_end { continue }

    if c.is_digit() and not has_one_run and rng.below(3) > 0 {
      mask.text.add("•")
    } else {
      mask.text.push_char(c)
      if position is some(shown) { mask.shown.add(shown) }
    }
  }

  mask
}
