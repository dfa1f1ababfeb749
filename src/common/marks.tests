test "a lead's symbol is never shown without its ?" {
  (marks, columns, expected): (List<Mark>, Int, Str) = each(
    ([lead_mark('V')], 2, "V?"),
    ([party_mark, lead_mark('V')], 3, "@V?"),
    ([party_mark, lead_mark('V')], 2, "@?"),
    ([lead_mark('V'), lead_mark('U')], 3, "V??"),
    ([party_mark, place_mark('H'), lead_mark('V')], 2, "@H"),
  )

  expect lay_out(marks, columns).map(mark => "{mark.symbol}").join("") == expected
}
