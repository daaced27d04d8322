import random
import ./store { Trouble, fill_disk }
import ./tests/player as players { saved_game, step }

with store

test "a season is under way from my first pick until its final standings" {
  var app = App(Game.practice(12))
  expect app.game.to_saved().progress is none
  step(edit app, 0)
  while not app.game.position.season.is_over() {
    expect app.game.to_saved().progress is not none
    step(edit app, 0)
  }

  expect app.game.to_saved().progress is none
  app.go_on()
  expect app.game.to_saved().progress is none
}

test "stopping after every step of a season changes nothing" {
  set_time_limit(120s)
  seed = each(3, 12)
  var rng = random.new(seed), steady = App(Game.practice(seed)), stopping = App(saved_game(seed))
  loop {
    slot = Slot(rng.below(hand_size))
    step(edit steady, slot)
    step(edit stopping, slot)
    if steady.game.position.season.is_over() { break }

    steady.skip_playback()
    stopping = App(saved_game(0))
    expect stopping.game.position.season == steady.game.position.season
      and stopping.game.position.stage == steady.game.position.stage
    expect stopping.game.position.heat.race == steady.game.position.heat.race
      and stopping.game.position.last_turns == steady.game.position.last_turns
    expect stopping.playback is none and stopping.selected == 0

    // The hidden cards are compared as they come to be drawn and played.
    if steady.game.position.heat.awaits_player() {
      expect stopping.game.position.heat.hand.cards == steady.game.position.heat.hand.cards
    }
  }

  expect stopping.game.position.season == steady.game.position.season
}

// The hidden cards are compared by playing both races out.
fn expect_same_game(take one: App, take other: App) {
  expect one.game.position.season == other.game.position.season
    and one.game.position.stage == other.game.position.stage
    and one.game.position.picks == other.game.position.picks
  expect one.selected == other.selected and one.playback is none and other.playback is none
  loop {
    expect one.game.position.heat.race == other.game.position.heat.race
      and one.game.position.heat.hand.cards == other.game.position.heat.hand.cards
    expect one.game.position.last_turns == other.game.position.last_turns
    if one.game.position.heat.race.is_over() { return }

    one.play(0)
    other.play(0)
  }
}

test "taking back every pick of a race goes through each place where I picked, latest first" {
  set_time_limit(120s)
  seed = each(3, 12)
  var app = App(Game.practice(seed)), rng = random.new(seed)
  for _ in 0..each(0, 4) {
    while app.game.position.stage is :racing { step(edit app, 0) }
    app.go_on()
  }

  var places = List<App>()
  while app.game.position.heat.awaits_player() {
    slot = Slot(rng.below(hand_size))
    app.move_selection(slot - app.selected)
    places.push(app)
    app.play(slot)
    app.skip_playback()
  }

  for place in places.reversed() {
    app.take_back()
    expect_same_game(app, place)
  }

  expect not app.game.can_take_back()
    and app.game.position.is_under_way() == not app.game.position.season.results.is_empty()
}

test "a pick that took me over the line goes with any rounds that the rivals have raced since" {
  var app = App(Game.practice(12))
  for key in [1, 1, 1, 1, 1, 1, 2, 2, 2, 1, 1, 4, 1, 4, 1] { step(edit app, key - 1) }
  app.skip_playback()
  before = copy app

  app.play(0)
  expect app.game.position.is_watching()
  match each(0..3) {
    0 => {}
    1 => while app.game.position.is_watching() { app.advance_playback() }
    else => app.skip_playback()
  }

  app.take_back()
  expect_same_game(app, before)
}

test "no pick can be taken back from the standings, or in a saved season" {
  var practice = App(Game.practice(12, each(none, some(Trouble.in_use))))
  while not practice.game.position.heat.race.is_over() { step(edit practice, 0) }
  expect practice.game.can_take_back()
  practice.go_on()
  expect not practice.game.can_take_back()

  var saved = App(saved_game(12))
  if each(false, true) { fill_disk() }
  saved.play(0)
  expect not saved.game.can_take_back()
}
