// Writes cents as "7¢" or "$12.40".
pub fn money(cents: Int) -> Text {
  if cents < 0 { return "−{money(-cents)}" }
  if cents < 100 {
    "{cents}¢"
  } else {
    "${(cents / 100).with_commas()}.{(cents % 100).zero_pad(2)}"
  }
}

expect money(0) == "0¢" and money(99) == "99¢" and money(-7) == "−7¢"
expect money(100) == "$1.00" and money(123_405) == "$1,234.05" and money(-250) == "−$2.50"
