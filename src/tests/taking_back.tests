// Taking back a pick, which leaves no trace, and works only in practice.
import random
import server/scenarios { read_file_bytes }
import /src/app { App }
import /src/cards { Slot, hand_size }
import /src/game { Game }
import /src/heat { player }
import /src/helpers { finish_race, line_of, squeezed, with_skips }
import /src/race { seats }
import /src/store { Trouble, fill_disk }
import ./machine { file, on_machine, press, quit, start_game, start_with_fresh_seed }
import ./players { Choices, Player, hint_of, saved_game, step }

fn has_hand(screen: Str, titles: [Str]) -> Bool { titles.all(title => screen.contains(title)) }

// The hidden cards are compared by playing both races out.
fn expect_same_game(take one: App, take other: App) {
  expect one.game.position.season == other.game.position.season
    and one.game.position.stage == other.game.position.stage
    and one.game.position.picks == other.game.position.picks
  expect one.selected == other.selected and one.playback is none and other.playback is none
  loop {
    expect one.game.position.heat.race == other.game.position.heat.race
      and one.game.position.heat.hand.cards == other.game.position.heat.hand.cards
    expect one.game.position.last_turns == other.game.position.last_turns
    if one.game.position.heat.race.is_over() { return }

    one.play(0)
    other.play(0)
  }
}

test "the hint shows u once I have a pick to take back, beside all of its other keys" {
  var me = Player(Game.practice(12), "\r")
  start = me.look()
  expect hint_of(start) == "1-4 play a card   ←→ look at a card   Enter play it   ? rules   q quit"
  expect me.press("u") == start

  expect hint_of(me.press("4")) == "Space skip ahead   u undo   ? rules   q quit"
  expect hint_of(me.press(" "))
    == "1-4 play a card   ←→ look at a card   Enter play it   u undo   ? rules   q quit"
  expect hint_of(me.press(finish_race)) == "Enter see the standings   u undo   ? rules   q quit"
}

test "u brings back the screen where I picked, and the rivals keep the cards that they put down" {
  var me = Player(Game.practice(12), "\r4 ")
  before = me.look()
  back = me.press("4 u")
  expect back == before and back.contains("round 2") and back.contains("┏━ 4 ▌ Dam")
  expect line_of("You", back).contains("■■■■■· crisp   reach 6, pool 39     ▌ Dam")
  expect squeezed(line_of("Mina", back)).ends_with("Puff sails 4")
  expect back.contains("1824 ran in = 744 in the gutter + 356 drained + 724 out the end")

  next = me.press("1 ")
  expect line_of("Mina", next).contains("Left") and line_of("Otto", next).contains("Hop")
  expect line_of("Priya", next).contains("Left") and line_of("You", next).contains("surges 6!")
  expect has_hand(next, ["1 ∩ Hop", "2 ↘ Right", "3 → Straight", "4 ▌ Dam"])
  expect next.contains("2112 ran in = 740 in the gutter + 456 drained + 916 out the end")
}

test "u during the playback ends it, and I draw the same card when I pick again" {
  var me = Player(Game.practice(12), "\r")
  start = me.look()
  _ = me.press("1")
  expect me.wait(each(0, 12, 30)).contains("Space skip ahead")

  back = me.press("u")
  expect back == start and me.wait(100) == start and back.contains("round 1")
  expect has_hand(back, ["1 ↘ Right", "2 ↘ Right", "3 → Straight", "4 ▌ Dam"])
  expect ["You", "Mina", "Otto", "Priya"].all(name => line_of(name, back).words().count() == 6)
  expect back.contains("1536 ran in = 744 in the gutter + 260 drained + 532 out the end")
  expect me.press("1 ").contains("1 ∩ Hop")
}

test "u goes back as far as round 1, where q doesn't ask" {
  var me = Player(Game.practice(12), "\r" + with_skips("442uuuuu"))
  back = me.look()
  expect back.contains("round 1") and back.contains("┏━ 4 ▌ Dam") and not back.contains("u undo")
  expect line_of("You", back).contains("■■■■■■")
  _ = me.press("q")
  expect me.session.has_quit()
}

test "u takes back the pick that crossed the line, and the round that the rivals raced after it" {
  var me = Player(Game.practice(12), "\r" + with_skips("1111112221141411"))
  expect me.look().contains("You cross the line 1st!") and me.look().contains("round 17")

  back = me.press("u")
  expect back.contains("round 16") and me.race().finishers.is_empty()
  expect line_of("You", back).contains("reach 5")
  expect back.contains("5856 ran in = 945 in the gutter + 1605 drained + 3306 out the end")
  expect me.press("1 \r").contains("for 6 points") and me.position().season.points(player) == 6
}

test "u works at the end of a race, but not on its standings or at the start of the next" {
  var me = Player(Game.practice(12), "\r" + "1 ".repeat(16))
  expect me.look().contains("The others are home, and you come 4th.")
  expect me.press("u").contains("round 16") and me.race().finishers.is_empty()

  table_shown = me.press("1 \r")
  expect not table_shown.contains("u undo") and me.press("u") == table_shown
  expect seats.map(seat => me.position().season.points(seat)) == [1, 4, 2, 6]

  start = me.press("\r")
  expect start.contains("race 2 of 5 · round 1") and not start.contains("u undo")
  expect me.press("u") == start
}

test "u does nothing on the rules, under a question or in a small window, and has no hint there" {
  var me = Player(Game.practice(12), "\r4 ")
  before = me.look()
  page = me.press("?")
  expect not page.contains("u undo") and me.press("u") == page and me.press("\r") == before

  question = me.press("q")
  expect not question.contains("u undo") and me.press("u") == question and me.press("n") == before

  me.session.resize((79, 24))
  expect not me.press("u").contains("u undo")
  me.session.resize((80, 24))
  expect me.look() == before and before.contains("round 2")
}

test "a season with a Dam taken back in every round ends as if I had only played card 1" {
  set_time_limit(120s)
  var me = Player(Game.practice(12), "\r"), steady = Player(Game.practice(12), "\r")
  while not me.position().season.is_over() {
    if me.position().heat.awaits_player() {
      expect me.press("4 u1 ") == steady.press("1 ")
    } else {
      expect me.press("\r") == steady.press("\r")
    }
  }

  expect seats.map(seat => me.position().season.points(seat)) == [5, 24, 18, 18]
}

// The model is a list of the picks that I kept, which a second game plays with no u at all.
test "whatever I press, the race is that of the picks that I kept" (seed: Int, choices: Choices) {
  set_time_limit(120s)
  var me = Player(Game.practice(seed), "\r"), kept = List<Slot>()
  for choice in choices {
    key = ["u", "1 ", "2 ", "3 ", "4 ", "1", "4", " "][choice % 8]
    if key == "u" {
      _ = kept.pop()
    } else if key.trim().to_int() is some(number) {
      if me.app.playback is none and me.position().heat.awaits_player() { kept.push(number - 1) }
    }

    _ = me.press(key)
  }

  var steady = App(Game.practice(seed))
  for slot in kept { steady.play(slot) }
  steady.skip_playback()
  me.app.skip_playback()
  expect me.race() == steady.game.position.heat.race
    and me.position().last_turns == steady.game.position.last_turns
  expect me.position().heat.hand.cards == steady.game.position.heat.hand.cards
}

test "taking back every pick of a race goes through each place where I picked, latest first" {
  set_time_limit(120s)
  seed = each(3, 12)
  var app = App(Game.practice(seed)), rng = random.new(seed)
  for _ in 0..each(0, 4) {
    while app.game.position.stage is :racing { step(edit app, 0) }
    app.go_on()
  }

  var places = List<App>()
  while app.game.position.heat.awaits_player() {
    slot = Slot(rng.below(hand_size))
    app.move_selection(slot - app.selected)
    places.push(app)
    app.play(slot)
    app.skip_playback()
  }

  for place in places.reversed() {
    app.take_back()
    expect_same_game(app, place)
  }

  expect not app.game.can_take_back()
    and app.game.position.is_under_way() == not app.game.position.season.results.is_empty()
}

test "a pick that took me over the line goes with any rounds that the rivals have raced since" {
  var app = App(Game.practice(12))
  for key in [1, 1, 1, 1, 1, 1, 2, 2, 2, 1, 1, 4, 1, 4, 1] { step(edit app, key - 1) }
  app.skip_playback()
  before = copy app

  app.play(0)
  expect app.game.position.is_watching()
  match each(0..3) {
    0 => {}
    1 => while app.game.position.is_watching() { app.advance_playback() }
    else => app.skip_playback()
  }

  app.take_back()
  expect_same_game(app, before)
}

test "no pick can be taken back from the standings, or in a saved season" with store {
  var practice = App(Game.practice(12, each(none, some(Trouble.in_use))))
  while not practice.game.position.heat.race.is_over() { step(edit practice, 0) }
  expect practice.game.can_take_back()
  practice.go_on()
  expect not practice.game.can_take_back()

  var saved = App(saved_game(12))
  if each(false, true) { fill_disk() }
  saved.play(0)
  expect not saved.game.can_take_back()
}

test "in a saved season, u does nothing on any screen and has no hint, even if saves fail"
    with store {
  var me = Player(saved_game(12))
  if each(false, true) { fill_disk() }
  for key in "r\r\r4 ?gn\r{"1 ".repeat(20)}\r".chars {
    screen = me.press("{key}")
    expect not screen.contains("u undo") and me.press("u") == screen
  }

  expect me.position().stage is :standings
}

test "u never gives me a second pick in a saved season, before or after I stop" with scenarios {
  on_machine(() => {
    first = start_with_fresh_seed(12)
    shown = press(first, "\r4 ")
    before = read_file_bytes(file)
    expect press(first, "u") == shown and shown.contains("round 2")
    quit(first)

    game = start_game()
    expect press(game, "\ru").contains("round 2") and read_file_bytes(file) == before
  })
}
