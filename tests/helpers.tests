// Builds entries, masks them and reads the answers, for all the tests that act as a caller would.

import partialmask { Detail, Entry, Home, Kind, Masked, common_policies }

pub const visa = "4111 1111 1111 1234"
pub const mastercard = "5500 0000 0000 1234"

// Each detail is written as its name, an = and its text.
pub fn entry_of(kind: Kind, value: Str, earlier: [Text] = [], details: [Text] = []) -> Entry {
  Entry { kind, value, earlier, details: details.map(written => parse_detail(written)) }
}

fn parse_detail(written: Str) -> Detail {
  (name, text) = written.cut('=')
  Detail { name, text: text else panic("it has an =") }
}

pub fn card(value: Str, earlier: [Text] = [], details: [Text] = []) -> Entry {
  entry_of(:card, value, earlier, details)
}

pub fn phone(value: Str, earlier: [Text] = [], details: [Text] = []) -> Entry {
  entry_of(:phone, value, earlier, details)
}

pub fn address(value: Str, earlier: [Text] = [], details: [Text] = []) -> Entry {
  entry_of(:email, value, earlier, details)
}

pub fn entries_of(kind: Kind, values: [Text]) -> List<Entry> {
  values.map(value => Entry { kind, value })
}

// Masks with the common policies and the default steps.
pub fn mask_common(entries: [Entry], home: Home? = none) -> Masked {
  partialmask.mask(entries, common_policies, home: home)
}

// The labels' texts for a page of these values, under the common policies.
pub fn labels_of(kind: Kind, values: [Text]) -> List<Text> {
  texts_of(mask_common(entries_of(kind, values)))
}

pub fn texts_of(masked: Masked) -> List<Text> { masked.labels.map(label => label.text) }

pub fn ties_of(masked: Masked) -> List<(Int, Int)> {
  masked.ties.map(tie => (Int(tie.first), Int(tie.second)))
}

pub fn characters_of(text: Str) -> List<Text> { text.char_list().map(c => "{c}") }

// The digits and bullets of a number's label, without its punctuation.
pub fn marks_of(label: Str) -> List<Char> {
  label.char_list().filter(c => c.is_digit() or c == '•')
}
