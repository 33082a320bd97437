test "your aunt thaws at two, four, five and six commissions" {
  expect List.filled_by(7, met => aunts_reply(met).first_bytes(6).text())
    == ["I have", "I have", "You ap", "You ap", "Tolera", "Very n", "Everyt"]
}
