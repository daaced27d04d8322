// Picking a card, and what the race's screen says of it.
import /src/cards
import /src/game { Game }
import /src/heat { player }
import /src/helpers { line_of }
import ./players { Choices, Player }

const left = "\x1b[D"

const right = "\x1b[C"

fn last_card_of(me: Player) -> cards.Card? {
  me.position().last_turns.first_where(turn => turn.seat == player)?.move.card
}

test "a race opens with the street, the hand and the keys, and none of the rivals' cards" {
  var me = Player(Game.practice(1), "\r")
  screen = me.look()
  expect screen.contains("Close · race 1 of 5 · round 1") and screen.contains("q quit")
  expect screen.contains("4 ▌ Dam") and screen.contains("▜Y▛")
  expect screen.lines()[14].trim() == "2 Mina   ■■■■■■ crisp   reach 3"
}

test "a number plays that card" {
  var me = Player(Game.practice(1), "\r")
  slot = each(0..4)
  card = me.position().heat.hand.cards[slot]
  _ = me.press("{slot + 1}")
  expect last_card_of(me) == card and me.race().rounds_played == 1
  expect me.press(" ").contains("┏━ {slot + 1} ")
}

test "the arrows look at a card without playing it, and Enter plays it" {
  var me = Player(Game.practice(1), "\r")
  expect me.press(right + left + left).contains("┏━ 4 ▌ Dam")
  expect me.race().rounds_played == 0
  _ = me.press("\r")
  expect last_card_of(me) == :dam
}

test "the course on the water is the marked card's" {
  var me = Player(Game.practice(1), "\r")
  landing = me.look().lines().first_where(line => line.contains("[3]"))
  dam_landing = me.press(left).lines().first_where(line => line.contains("[3]"))
  expect landing is not none and dam_landing is not none and dam_landing != landing
}

test "I still pick every card once my paper has given out" {
  var me = Player(Game.practice(1), "\r")
  _ = me.press("4 ".repeat(6) + "4")
  screen = if each(true, false) { me.press(" ") } else { me.wait(100) }
  expect me.race().boats[player].paper == 0 and screen.contains("round 8")
  expect me.app.playback is none
}

test "once my paper has given out, nothing promises me a pool" {
  var me = Player(Game.practice(1), "\r")
  screen = me.press("4 ".repeat(6))
  expect screen.contains("······ pulp") and screen.contains("pool 0")
  expect not screen.contains("build a pool")
  expect screen.lines().all(line => not (line.contains("You ") and line.contains("holds the pool")))
}

test "a downspout over my pool adds to it, as the Dam's forecast says" {
  var me = Player(Game.practice(19))
  expect me.press("\r4 2 ").lines()[20].ends_with("│ next reach 11    │")

  screen = me.press("4 ")
  expect line_of("You", screen).contains("reach 11, pool 69")
  expect line_of("Mina", screen).contains("Left") and line_of("Otto", screen).contains("Hop")
  expect line_of("Priya", screen).contains("Left")
}

test "no keys break the game, and the water always adds up" (seed: Int, choices: Choices) {
  set_time_limit(120s)
  var me = Player(Game.practice(seed), "\r")
  for choice in choices {
    _ = me.choose(choice)
    _ = me.wait(1)
    gutter = me.race().gutter
    expect gutter.total() + gutter.drained + gutter.left_the_end == gutter.arrived
  }
}

test "the first two rounds of seed 12 go as README.md shows" {
  var me = Player(Game.practice(12), "\r")
  expect me.press("4 ").lines()[13..17].map(line => copy line.trim()) == [
    "1 Mina   ■■■■■■ crisp   reach 2              » Puff       sails 4",
    "2 Otto   ■■■■■■ crisp   reach 3              ↘ Right      sails 3",
    "3 You    ■■■■■· crisp   reach 6, pool 39     ▌ Dam        2, runs aground",
    "4 Priya  ■■■■■■ crisp   reach 3              → Straight   2, hits a boat",
  ]
  expect me.press("1 ").lines()[13..17].map(line => copy line.trim()) == [
    "1 You    ■■■■■· crisp   reach 3              ↘ Right      surges 6!",
    "2 Mina   ■■■■■■ crisp   reach 3              ↗ Left       sails 2",
    "3 Otto   ■■■■■■ crisp   reach 3              ∩ Hop        sails 3",
    "4 Priya  ■■■■■■ crisp   reach 3              ↗ Left       sails 3",
  ]
}
