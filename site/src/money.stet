// Writes cents as "7¢" or "$12.40".
pub fn money(cents: Int) -> Text {
  if cents < 0 { return "−{money(-cents)}" }
  if cents < 100 {
    "{cents}¢"
  } else {
    "${(cents / 100).with_commas()}.{(cents % 100).zero_pad(2)}"
  }
}

// Writes an average, which is in tenths of a cent, with its sign. Only a small one keeps its
// tenths.
pub fn signed_tenths(tenths: Int) -> Text {
  sign = if tenths < 0 { "−" } else if tenths > 0 { "+" } else { "" }
  size = tenths.abs()
  if size < 100 { "{sign}{size / 10}.{size % 10}¢" } else { sign + money((size + 5) / 10) }
}

expect signed_tenths(0) == "0.0¢" and signed_tenths(-3) == "−0.3¢" and signed_tenths(99) == "+9.9¢"
expect signed_tenths(104) == "+10¢" and signed_tenths(-1235) == "−$1.24"
expect money(0) == "0¢" and money(99) == "99¢" and money(-7) == "−7¢"
expect money(100) == "$1.00" and money(123_405) == "$1,234.05" and money(-250) == "−$2.50"
