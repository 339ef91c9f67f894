import ./policies { Policy, Rule }

// A mask of an address with this name, which shows the letters that are in capitals.
fn masked(name: Str) -> Mask {
  spelling = values.parse(:email, "{name}@x") else panic("it's an address")
  policy = Policy { head: Rule { extra: [:all] }, tail: Rule {}, min_hidden: 0 }
  subject = masking.Subject { value: spelling.value, policy }
  var mask = Mask.standard(subject)
  for at, letter in name.bytes {
    if letter is 'A'..='Z' { expect mask.show([at]) }
  }

  mask
}

test "both masks have to show the difference" {
  expect not collide(masked("aBc"), masked("aXc"))
  expect collide(masked("ABC"), masked("AxC"))
  expect collide(masked("ABC"), masked("ABC"))
}

test "the number of bullets tells nothing" {
  expect collide(masked(each("Ann", "ANN")), masked("ANNabel"))
}

test "parts of different lengths are read from each end, up to a bullet" {
  expect not collide(masked("JOHn"), masked("JOAnna"))
  expect not collide(masked("johN"), masked("joannA"))
  expect not collide(masked("ANN"), masked(each("ANNAbel", "jOANN")))
  expect collide(masked("JoHn"), masked("JoAnna"))
  expect collide(masked("xABCD"), masked("xxABCD"))
}

test "two masks that each collide with a third needn't collide" {
  expect among([masked("Ab"), masked("ab"), masked("Xb")])
    == [Pair { first: 0, second: 1 }, Pair { first: 1, second: 2 }]
}
