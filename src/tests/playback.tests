// Watching a round, or skipping it. No key that skips ever plays a card.
import extra/tui
import /src/game { Game }
import /src/helpers { early_finish, line_of }
import ./players { Player }

type Effect = skips | plays_my_card | takes_back | neither

// Tries the event on a copy of the game.
fn effect_of(event: tui.Event, before: Player) -> Effect {
  var me = copy before
  me.session.send_event(event)
  _ = me.look()
  if me.race().rounds_played < before.race().rounds_played { return :takes_back }
  if before.position().heat.awaits_player() and me.race() != before.race() { return :plays_my_card }
  if before.app.playback is not none and me.app.playback is none { :skips } else { :neither }
}

test "the cards are shown, then the moves, and then it's my turn again" {
  var me = Player(Game.practice(1), "\r")
  shown = me.press("4")
  expect shown.contains("round 1") and shown.contains("▌ Dam") and not shown.contains("aground")
  expect me.wait(12).contains("2, runs aground")
  expect me.wait(60).contains("round 2") and me.app.playback is none
}

test "Space skips the playback, as its hint says, and plays nothing" {
  var me = Player(Game.practice(12))
  playing = me.press("\r4")
  expect playing.contains("Space skip ahead") and not playing.contains("Enter")

  picking = me.press(" ")
  expect picking.contains("round 2") and picking.contains("Enter play it")
  expect me.race().rounds_played == 1
}

test "a skip that comes too late plays no card" {
  var me = Player(Game.practice(12), "\r4")
  _ = me.watch()
  late = me.press("   ")
  expect late.contains("round 2") and me.app.playback is none
  expect line_of("You", late).contains("■■■■■· crisp   reach 6, pool 39")

  _ = me.press("\r")
  expect line_of("You", me.watch()).contains("■■■■·· crisp   reach 12, pool 75")
}

test "Enter and the numbers do nothing during the playback, and aren't kept for later" {
  var me = Player(Game.practice(12)), patient = Player(Game.practice(12))
  expect me.press("\r4" + each("\r1", "\r", "1", "2", "3", "4")) == patient.press("\r4")
  while patient.app.playback is not none { expect me.wait(1) == patient.wait(1) }
  expect me.wait(100).contains("round 2") and me.position().heat.awaits_player()
  expect me.race().rounds_played == 1
}

test "no key that skips the playback ever plays a card of mine, however early or late it comes" {
  set_time_limit(120s)
  var me = Player(Game.practice(1))
  var skipping = List<tui.Event>(), playing = List<tui.Event>()
  _ = me.press("\r")
  while me.app.playback is not none or not me.race().is_over() {
    for event in me.session.active_events() {
      match effect_of(event, me) {
        :skips => skipping.push_unique(event)
        :plays_my_card => playing.push_unique(event)
        :takes_back => expect event == :key(:char('u'), :plain)
        :neither => {}
      }
    }

    _ = if me.app.playback is none { me.press("1") } else { me.wait(10) }
  }

  expect not skipping.is_empty() and not playing.is_empty()
  expect skipping.filter(event => playing.has(event)) == []
  expect not playing.has(:key(:char('u'), :plain))
}

test "once I'm over the line, the others race on by themselves, to the same end if I skip it" {
  (seed, keys) = early_finish()
  var me = Player(Game.practice(seed), "\r"), impatient = Player(Game.practice(seed), "\r")
  expect me.press(keys) == impatient.press(keys) and me.position().is_watching()
  expect me.watch().contains("You cross the line") and me.race().is_over()
  expect impatient.press("\r1234").contains("Space skip ahead")
  expect impatient.press(" ") == me.look()
}

test "the page of rules holds the playback up, and so does a small window" {
  var me = Player(Game.practice(12), "\r4")
  if each(true, false) {
    _ = me.press("?")
    _ = me.wait(100)
    _ = me.press("\r")
  } else {
    me.session.resize((60, 20))
    _ = me.wait(100)
    me.session.resize((80, 24))
  }

  expect me.look().contains("round 1") and me.look().contains("Space skip ahead")
  expect line_of("You", me.watch()).contains("reach 6, pool 39")
}

test "the playback runs on under q's question" {
  var me = Player(Game.practice(12))
  expect me.press("\r4q").contains("Go indoors?")
  _ = me.wait(100)
  picking = me.press("n")
  expect picking.contains("round 2") and picking.contains("Enter play it")
}
