// Examples of what details do to labels and ties, as a caller sees them.

import partialmask { Detail, Entry, Kind, Masked, Problem, common_policies }

const visa = "4111 1111 1111 1234"

// Each detail is written as its name, an = and its text.
fn entry(kind: Kind, value: Str, details: [Str]) -> Entry {
  Entry {
    kind,
    value,
    details: details.map(written => {
      (name, text) = written.cut('=')
      Detail { name, text: text else panic("it has an =") }
    }),
  }
}

fn card(value: Str, details: [Str]) -> Entry { entry(:card, value, details) }

fn mask(entries: [Entry]) -> Masked { partialmask.mask(entries, common_policies) }

test "two details of one name are refused, by their indexes" {
  twice = card(visa, ["expiry=04/27", "nickname=Work", "expiry=09/30"])
  expect mask([card(visa, ["expiry=04/27"]), twice]) fails :repeated_detail(1, 2)
  expect "{Problem.repeated_detail(1, 2)}" == "detail 2 of entry 1 has the name of an earlier one"
}

test "a name can't be repeated even if it's not listed, or its text is empty" {
  expect mask([card(visa, ["bank=A", "bank=A", "bank=B"])]) fails :repeated_detail(0, 1)
  expect mask([card(visa, ["nickname=", "nickname=Work"])]) fails :repeated_detail(0, 1)
  expect mask([card(visa, ["bank=A", "Bank=B", "bank =C"])]).labels.size == 1
}
