// The two balls of a season, in order.
pub table Occasion | title: Str {
  assembly         | "Assembly"
  masquerade       | "Masquerade"
}
