fn labels(defects: [Foot], gap: Gap) -> List<Text> { group(defects, gap).map(dig => dig.label()) }

test "defects share a dig just when they're closer than the gap" {
  expect labels([20, 29], 10) == ["20–30 ft"]
  expect labels([20, 30], 10) == ["20–21 ft", "30–31 ft"]
}

test "a chain of close defects is one dig, in whatever order they were found" {
  expect labels([38, 70, 20, 29, 20], 10) == ["20–39 ft", "70–71 ft"]
}

test "a pipe may have no defects, or one at each end" {
  expect labels([], 10).is_empty()
  expect labels([999, 0], 100) == ["0–1 ft", "999–1000 ft"]
}

test "a foot is dug just when it lies between two close defects" (found: List<u8>, gap: Gap) {
  defects: List<Foot> = found.map(foot => Foot(foot))
  var is_dug = [false; 256]
  for a in defects {
    for b in defects {
      if a <= b < a + gap { is_dug[a..b + 1].fill(true) }
    }
  }

  digs = group(defects, gap)
  for foot, expected in is_dug {
    expect digs.count(dig => dig.has(foot)) == (if expected { 1 } else { 0 })
  }
}
