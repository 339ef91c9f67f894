import ./policies { Policy, Rule }
import ./values { Kind }

fn secrets_of(kind: Kind, text: Str, head: Rule, tail: Rule) -> Secrets {
  spelling = values.parse(kind, text) else panic("it's a value")
  policy = Policy { head, tail, min_hidden: 0 }
  subject = masking.Subject { value: spelling.value, policy }
  Secrets.of([Mask.standard(subject)])
}

// The mask shows the last four digits.
fn gives_away_card(number: Str, text: Str) -> Bool {
  secrets_of(:card, number, Rule {}, Rule { standard: [:last(4)] }).are_in(text)
}

test gives_away_card {
  "4000 5678 9012 3456", "4000"                => true
  "4000 5678 9012 3456", "x0 0-5.6y"           => true
  "4000 5678 9012 3456", "2345"                => true
  "4000 5678 9012 3456", "3456"                => false
  "4000 5678 9012 3456", "400 and 567"         => false
  "4000 5678 9012 3456", "40x00"               => false
  "4000 5678 9012 3456", ""                    => false
  "4000 5678 9012 3456", "5\u{20e3}6\u{332}78" => true
  "4000 3456 9012 3456", "3456"                => true
}

// The mask shows the first letter and the domain.
fn gives_away_address(address: Str, text: Str) -> Bool {
  secrets_of(:email, address, Rule { standard: [:first(1)] }, Rule { standard: [:all] })
    .are_in(text)
}

test gives_away_address {
  "maria@example.org", "MARIne"        => true
  "maria@example.org", "a exa"         => true
  "maria@example.org", "example.org"   => false
  "m.a.r.i.a@x.org", "aria"            => true
  "ann@x.org", "(ANN's)"               => true
  "ann@x.org", "ann2 anna joann a n n" => false
  "jo@x.org", "to-jo"                  => true
  "j@x.org", "j"                       => false
  "j.d@x.org", "j.d, or JD"            => false
  "zoë@x.org", "ZOE\u{308}"            => true
  "zoe\u{308}@x.org", "Zoë"            => true
  "zoë@x.org", "Zoe"                   => false
  "νικος@x.gr", "ΙΚΟΣ"                 => true
  "राम@x.in", "राम का"                 => true
}

test "a match doesn't count if all that's hidden is the punctuation inside it" {
  name = Rule { standard: [:first(2), :last(2)] }
  expect not secrets_of(:email, "jo.al@x.org", name, Rule {}).are_in("jo.al")
}

test "only an address has a name" {
  expect not secrets_of(:phone, "+44 7700 900123", Rule {}, Rule {}).are_in("44")
}
