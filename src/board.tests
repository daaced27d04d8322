import random
import ./cards { Card }
import ./helpers { at, generated_street, street_with }

const features = [
  (Spot { along: 3, lane: 0 }, street.Ground.downspout),
  (Spot { along: 5, lane: 1 }, street.Ground.leaves),
  (Spot { along: 6, lane: 3 }, street.Ground.drain),
]

fn picture(race: Race, scene: Scene, columns: Int, plan: Move? = none) -> List<Text> {
  var frame = Frame.new((columns, height))
  draw(edit frame, race.street, scene, plan)
  frame.text().lines().map(line => copy line.trim_end())
}

test "the start of a street, with a move marked on it" {
  race = Race.new(street_with(features))
  expect picture(race, Scene.of(race), 24, race.forecast(player, :right).1)[1..] == [
    "▏        ▐║▌      ▏",
    "~   ▲    ≈≈≈   ≈≈≈",
    " 3 ▜Y▛ 3  6  5  6  5  5",
    "    ▲ ~        ♣♠♣   ~",
    " 3 ▜M▛ 3› 3›[4] 2  3  3",
    "    ▲       ~",
    " 3 ▜O▛ 3  3  3  4  4  4",
    "    ▲             ╫╫╫",
    " 3 ▜P▛ 3  3  3  3  2  2",
    "         60",
  ]
}

test "the window follows the player, and points to the boats that are outside it" {
  race = Race.new(street_with([]))
  var scene = Scene.of(race)
  scene.boats[0].spot = at(30, 0)
  scene.boats[2].spot = at(60, 2)
  lines = picture(race, scene, 78)
  expect lines[3].starts_with(" 3 ".repeat(8) + "▜Y▛")
  expect lines[4].starts_with("‹M") and lines[6].ends_with("O›")
  expect lines[0].trim() == "┄M┄┄┄┄┄┄┄┄┄┄┄┄┄┄┄┄┄┄┄┄━━━━━━━━Y━━━━━━━━━━━━━━━━━┄┄┄┄┄┄┄┄┄┄┄┄O┄┄▚"
}

test "a dam shows its pool" {
  var race = Race.new(street_with([]))
  _ = race.play([:dam, :straight, :straight, :straight])
  lines = picture(race, Scene.of(race), 78)
  expect lines[2].contains("≈≈≈▌▲") and lines[3].starts_with(" 3  3 39 ▜Y▛")
}

test "a board of any width can be drawn" (columns: u8, along: Along) {
  race = Race.new(street_with(features))
  var scene = Scene.of(race)
  scene.boats[0].spot = at(max(along, 1), 0)
  expect picture(race, scene, Int(columns)).size <= height
}

test "my landing is marked where a rival lies now, who will have moved on" {
  var race = Race.new(street_with([]))
  for _ in 0..3 { _ = race.play([:straight, :puff, :straight, :straight]) }
  plan = race.forecast(player, :right).1
  expect plan.after.spot == race.boats[1].spot
  expect picture(race, Scene.of(race), 78, plan)[5].contains(" 3› 3›[M] 3 ")
}

test "the mark leaves the depth where I'd land in sight" {
  race = Race.new(street_with([]))
  plan = race.forecast(player, :straight).1
  expect picture(race, Scene.of(race), 78, plan)[3].contains("▜Y▛ 3› 3›[3] 3 ")
}

test "the mark goes round both digits of a pool" {
  var race = Race.new(street_with([]))
  for _ in 0..5 { _ = race.play([:straight, :puff, :straight, :straight]) }
  _ = race.play([:straight, :dam, :straight, :straight])
  plan = race.forecast(player, :right).1
  expect picture(race, Scene.of(race), 78, plan)[5].contains("[39]▜M▛")
}

// The depths, the initials, and the leaves and drains.
fn facts_in(lines: [Text]) -> List<List<(Int, Char)>> {
  lines.map(line => {
    var facts = List<(Int, Char)>()
    for column, char in line.char_list() {
      if char is '0'..='9' | 'A'..='Z' | '♠' | '╫' { facts.push((column, char)) }
    }

    facts
  })
}

test "every course has its end marked, and hides no depth, boat or snag" (
  seed: Int,
  kind: street.Kind,
) {
  set_time_limit(120s)
  var rng = random.new(seed), race = Race.new(generated_street(seed, kind))
  while not race.is_over() and race.boats[player].is_racing() {
    scene = Scene.of(race)
    plan = race.forecast(player, Card.all[rng.below(6)]).1
    marked = picture(race, scene, 80, plan)
    expect facts_in(marked) == facts_in(picture(race, scene, 80))

    if plan.distance() > 0 {
      end = plan.after.spot
      column = Window.new(80, plan.before.spot.along).column(end.along)
      expect marked[row_of(end) + 1].char_list()[column + 2] == ']'
    }

    var played = [Card.straight; 4]
    for edit card in played { card = Card.all[rng.below(6)] }
    _ = race.play(played)
  }
}
