fn parts(county_line: Distance) -> (Text, Text) {
  dig = Stretch { from: 36, to: 45 }
  (dig.private_part(county_line)?.label() else "", dig.county_part(county_line)?.label() else "")
}

test "a dig is split at the county line" {
  expect parts(40) == ("36–40 ft", "40–45 ft")
  expect parts(44) == ("36–44 ft", "44–45 ft")
  expect parts(each(0, 36)) == ("", "36–45 ft")
  expect parts(each(45, 1_000)) == ("36–45 ft", "")
}
