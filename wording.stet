// The words in which rules and answers are shown.

// Returns the right side of a rule, such as "2 a(n-1) - a(n-3)". A residue above half the modulus
// is shown as negative, since that's how a reader would recognize a rule with small coefficients.
pub fn formula(coefficients: [u64], modulus: u64) -> Text {
  var text = ""
  for at, coefficient in coefficients {
    if coefficient == 0 { continue }

    is_negative = coefficient > modulus / 2
    magnitude = if is_negative { modulus - coefficient } else { coefficient }
    text.add(sign(text.is_empty(), is_negative))
    if magnitude != 1 { text.add("{magnitude} ") }
    text.add("a(n-{at + 1})")
  }

  if text.is_empty() { "0" } else { text }
}

table sign(is_first: Bool, is_negative: Bool) -> Str {
  true  | false => ""
  true  | true  => "-"
  false | false => " + "
  false | true  => " - "
}

pub fn confirmation(spare_terms: Size) -> Text {
  if spare_terms == 0 { return "unconfirmed" }
  "confirmed by {spare_terms.with_noun("spare term", "spare terms")}"
}
