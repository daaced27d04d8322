import random
import ./helpers { at, generated_street, street_with }
import ./race { Race }

fn lines_of(rows: Int, draw: fn(edit Frame)) -> List<Text> {
  var frame = Frame.new((80, rows))
  draw(edit frame)
  frame.text().lines().map(line => copy line.trim_end())
}

test "the count of the water shows where it all is" {
  var race = Race.new(street_with([(at(10, 3), :drain)]))
  _ = race.play([:straight; 4])
  expect lines_of(1, (edit frame) => draw_water_count(edit frame, race.gutter))
    == [" Water: 912 ran in = 714 in the gutter + 66 drained + 132 out the end"]
}

test "every card is shown at once, and each outcome only when its boat has moved" {
  var race = Race.new(street_with([]))
  turns = race.play([:dam, :puff, :left, :hop]).turns
  expect lines_of(4, (edit frame) => draw_boats(edit frame, Scene.of(race), [1, 0, 3], turns, 2))
    == [
      " 1 Mina   ■■■■■■ crisp   reach 2              » Puff       sails 4",
      " 2 You    ■■■■■· crisp   reach 6, pool 39     ▌ Dam        2, runs aground",
      " 3 Priya  ■■■■■■ crisp   reach 3              ∩ Hop",
    ]
}

test "each card says what it would do, and the selected one has a heavy edge" {
  var rng = random.new(1)
  heat = Heat.new(Race.new(street_with([])), edit rng)
  dam_card = lines_of(hand_height, (edit frame) => draw_hand(edit frame, heat, 3))
    .map(line => { line.char_list()[60..].map(char => "{char}").join("") })

  expect dam_card == [
    "┏━ 4 ▌ Dam ━━━━━━━━┓",
    "┃ build a pool     ┃",
    "┃ 2, runs aground  ┃",
    "┃ next reach 6     ┃",
    "┃ soaks 1 paper    ┃",
    "┗━━━━━━━━━━━━━━━━━━┛",
  ]
}

test "the Dam warns me that it will lose the pool, when it would soak my last paper" {
  var rng = random.new(1), race = Race.new(street_with([]))
  for _ in 0..5 { _ = race.play([:dam, :straight, :straight, :straight]) }
  expect race.boats[player].paper == 1 and race.boats[player].pool(race.gutter) == 36

  heat = Heat.new(race, edit rng)
  hand = lines_of(hand_height, (edit frame) => draw_hand(edit frame, heat, 3))
  expect hand[1].ends_with("┃ too wet to dam   ┃") and hand[2].ends_with("┃ stays aground    ┃")
}

fn speaks_of_damming(text: Str) -> Bool { text.contains("pool") or text.contains("dams") }

test "a card speaks of damming just when it would leave my boat holding back water" (seed: Int) {
  set_time_limit(120s)
  var rng = random.new(seed)
  var heat = Heat.new(Race.new(generated_street(seed, :leafy)), edit rng)
  while heat.awaits_player() {
    lines = lines_of(hand_height, (edit frame) => draw_hand(edit frame, heat, 0))
    for slot, card in heat.hand.cards {
      boat = heat.race.forecast(player, card).1.after
      words = lines
        .flat_map(line => copy line.char_list()[20 * slot..][..20])
        .map(char => "{char}")
        .join("")

      if boat.is_racing() {
        expect speaks_of_damming(words) == (boat.dam(heat.race.street) is not none)
      }
    }

    for turn in heat.play(rng.below(4)).turns {
      if speaks_of_damming(describe(turn.move)) {
        expect turn.move.after.dam(heat.race.street) is not none
      }
    }
  }
}
