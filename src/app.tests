import random

// Picks this slot, or goes on if there's nothing to pick. The playback is left running.
fn App.step(edit self, slot: Slot) {
  @skip_playback()
  if @heat.awaits_player() { @play(slot) } else { @go_on() }
}

fn App.resumed(self) -> App {
  App.resume(@progress() else panic("no season is under way")) else panic("it didn't resume")
}

test "a season is under way from my first pick until its final standings" {
  var app = App.new(12)
  expect app.progress() is none
  app.step(0)
  while not app.season.is_over() {
    expect app.progress() is not none
    app.step(0)
  }

  expect app.progress() is none
  app.go_on()
  expect app.progress() is none
}

test "stopping after every step of a season changes nothing" {
  set_time_limit(120s)
  seed = each(3, 12)
  var rng = random.new(seed), steady = App.new(seed), stopping = App.new(seed)
  loop {
    slot = Slot(rng.below(hand_size))
    steady.step(slot)
    stopping.step(slot)
    if steady.season.is_over() { break }

    steady.skip_playback()
    stopping = stopping.resumed()
    expect stopping.season == steady.season and stopping.stage == steady.stage
    expect stopping.heat.race == steady.heat.race and stopping.last_turns == steady.last_turns
    expect stopping.playback is none and stopping.selected == 0

    // The hidden cards are compared as they come to be drawn and played.
    if steady.heat.awaits_player() { expect stopping.heat.hand.cards == steady.heat.hand.cards }
  }

  expect stopping.season == steady.season
}

test "progress that no season could have made is refused" {
  season = Season.new(12)
  expect App.resume(Progress { season, picks: [], stage: :racing }) is none
  expect App.resume(Progress { season, picks: [0], stage: :standings }) is none
  expect App.resume(Progress { season, picks: List.filled(41, Slot(0)), stage: :racing }) is none

  var app = App.new(12)
  while not app.season.is_over() { app.step(0) }
  expect App.resume(Progress { season: app.season, picks: [0], stage: :racing }) is none

  last_race = app.season.before_latest_race()
  expect App.resume(Progress { season: last_race, picks: app.picks, stage: :standings }) is none
}
