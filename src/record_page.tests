import ./helpers { squeezed_lines, twelve_seasons }

// The lines that aren't blank, with a single space between their words.
fn words_shown(record: Record) -> List<Text> {
  var frame = Frame.new((80, height))
  draw(edit frame, record)
  squeezed_lines(frame.text()).filter(line => not line.is_empty())
}

test "the totals cover all twelve seasons, and the latest ten are listed from the newest" {
  expect words_shown(twelve_seasons()) == [
    "Your record",
    "12 played · 7 won · most points 26",
    "Wins in a row: current run 2 · longest run 3",
    "Seed Place Points Winner",
    "112 1st 19 You",
    "111 1st 24 You",
    "110 2nd 20 Otto",
    "109 1st 21 You",
    "108 3rd 14 Otto",
    "107 4th 7 Otto",
    "106 1st 18 You",
    "105 2nd 19 Otto",
    "104 gave up",
    "103 1st 22 You",
  ]
}

test "an empty record says so" {
  expect words_shown(Record {})[1..] == ["It's empty, since you haven't finished a season yet."]
}

test "if I've given up every season, I have no most points" {
  lines = words_shown(Record { entries: [Entry { seed: 5, finish: none }] })
  expect lines[1] == "1 played · 0 won · none finished" and lines[4] == "5 gave up"
}
