import random

// Picks this slot, or goes on if there's nothing to pick. The playback is left running.
fn App.step(edit self, slot: Slot) {
  @skip_playback()
  if @position.heat.awaits_player() { @play(slot) } else { @go_on() }
}

fn App.resumed(self) -> App {
  progress = @to_saved().progress else panic("no season is under way")
  App.from_saved(Saved { progress }, 0) else panic("it didn't resume")
}

test "a season is under way from my first pick until its final standings" {
  var app = App.new(12)
  expect app.to_saved().progress is none
  app.step(0)
  while not app.position.season.is_over() {
    expect app.to_saved().progress is not none
    app.step(0)
  }

  expect app.to_saved().progress is none
  app.go_on()
  expect app.to_saved().progress is none
}

test "stopping after every step of a season changes nothing" {
  set_time_limit(120s)
  seed = each(3, 12)
  var rng = random.new(seed), steady = App.new(seed), stopping = App.new(seed)
  loop {
    slot = Slot(rng.below(hand_size))
    steady.step(slot)
    stopping.step(slot)
    if steady.position.season.is_over() { break }

    steady.skip_playback()
    stopping = stopping.resumed()
    expect stopping.position.season == steady.position.season
      and stopping.position.stage == steady.position.stage
    expect stopping.position.heat.race == steady.position.heat.race
      and stopping.position.last_turns == steady.position.last_turns
    expect stopping.playback is none and stopping.selected == 0

    // The hidden cards are compared as they come to be drawn and played.
    if steady.position.heat.awaits_player() {
      expect stopping.position.heat.hand.cards == steady.position.heat.hand.cards
    }
  }

  expect stopping.position.season == steady.position.season
}

// The hidden cards are compared by playing both races out.
fn expect_same_game(take one: App, take other: App) {
  expect one.position.season == other.position.season
    and one.position.stage == other.position.stage
    and one.position.picks == other.position.picks
  expect one.selected == other.selected and one.playback is none and other.playback is none
  loop {
    expect one.position.heat.race == other.position.heat.race
      and one.position.heat.hand.cards == other.position.heat.hand.cards
    expect one.position.last_turns == other.position.last_turns
    if one.position.heat.race.is_over() { return }

    one.play(0)
    other.play(0)
  }
}

test "taking back every pick of a race goes through each place where I picked, latest first" {
  set_time_limit(120s)
  seed = each(3, 12)
  var app = App.new(seed), rng = random.new(seed)
  for _ in 0..each(0, 4) {
    while app.position.stage is :racing { app.step(0) }
    app.go_on()
  }

  var places = List<App>()
  while app.position.heat.awaits_player() {
    slot = Slot(rng.below(hand_size))
    places.push(App { ..app, selected: slot })
    app.play(slot)
    app.skip_playback()
  }

  for place in places.reversed() {
    app.take_back()
    expect_same_game(app, place)
  }

  expect not app.can_take_back()
    and app.position.is_under_way() == not app.position.season.results.is_empty()
}

test "a pick that took me over the line goes with any rounds that the rivals have raced since" {
  var app = App.new(12)
  for key in [1, 1, 1, 1, 1, 1, 2, 2, 2, 1, 1, 4, 1, 4, 1] { app.step(key - 1) }
  app.skip_playback()
  before = copy app

  app.play(0)
  expect app.position.is_watching()
  match each(0..3) {
    0 => {}
    1 => while app.position.is_watching() { app.advance_playback() }
    else => app.skip_playback()
  }

  app.take_back()
  expect_same_game(app, before)
}

test "no pick can be taken back from the standings, or in a saved season" {
  var practice = App.new(12, each(none, some(Trouble.in_use)))
  while not practice.position.heat.race.is_over() { practice.step(0) }
  expect practice.can_take_back()
  practice.go_on()
  expect not practice.can_take_back()

  var saved = App.from_saved(Saved {}, 12) else panic("it's empty")
  saved.play(0)
  expect not saved.can_take_back()
  saved.note_save(each(true, false))
  expect not saved.can_take_back()
}
