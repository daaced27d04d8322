// Stopping never changes a saved season, and each one that's over is in the record once.
import random
import server/scenarios { wait, write_file }
import /src/app { App }
import /src/cards { Slot, hand_size }
import /src/game { Game }
import /src/helpers { early_finish, line_of, whole_race }
import /src/store
import ./machine {
  before_last_pick, file, kill, on_machine, points_of, press, quit, screen, start_game,
  start_with_fresh_seed,
}
import ./players { Choices, Player, deal_fresh_seeds, saved_game, step }

const first_two = "105 2nd 19 Otto\n104 gave up"

// `keys` lead to this from the milestone before, and the screen then `shows` that. If the game is
// started again from there, it has this `hint`, and these `seasons` in its record. A `fresh_seed`
// is dealt to the season that the keys start.
data Milestone { keys: Text, shows: Text, hint: Text, seasons: Text, fresh_seed: Int? = none }

const milestones: List<Milestone> = [
  Milestone { keys: "\r", shows: "round 14", hint: "race 5, round 14", seasons: first_two },
  Milestone { keys: "1", shows: "Space skip", hint: "race 5, the finish", seasons: first_two },
  Milestone {
    keys: " \r",
    shows: "wins the season",
    hint: "Enter play",
    seasons: "12 4th 5 Mina\n{first_two}",
  },
  Milestone {
    keys: "\r1",
    shows: "Space skip",
    hint: "race 1, round 2",
    seasons: "12 4th 5 Mina\n{first_two}",
    fresh_seed: 70,
  },
  Milestone {
    keys: "?gy",
    shows: "Enter play",
    hint: "Enter play",
    seasons: "70 gave up\n12 4th 5 Mina\n{first_two}",
  },
]

// Plays for as long as the game keeps up. Returns the last milestone that it showed as saved.
fn play_through_milestones() -> Int {
  game = start_game()
  var promised = 0
  for at, milestone in milestones {
    if game.exit_code() is not none or screen(game).contains("practice") { break }

    if milestone.fresh_seed is some(seed) { Random.below.answer_next(seed) }
    shown = press(game, milestone.keys)
    if not shown.contains(milestone.shows) { break }
    if not shown.contains("not saved") { promised = at }
  }

  if game.exit_code() is none { game.signal(:kill) }
  promised
}

test "a game that's stopped as soon as the rivals' cards show carries on from there"
    with scenarios {
  on_machine(() => {
    first = start_with_fresh_seed(12)
    expect screen(first).contains("Enter play") and not screen(first).contains("practice")
    shown = press(first, "\r4")
    expect line_of("Mina", shown).ends_with("Puff") and shown.contains("round 1")
    match each(0..5) {
      0 => first.signal(:kill)
      1 => first.signal(:hup)
      2 => first.type_text("q")
      3 => first.type_text("\x03")
      else => scenarios.power_loss()
    }

    expect first.wait_for_exit(1s) is not none

    game = start_game()
    expect screen(game).contains("P A P E R")
    expect screen(game).contains("Enter carry on: race 1, round 2")

    back = press(game, "\r")
    expect line_of("You", back).contains("■■■■■· crisp reach 6, pool 39")
    expect line_of("Mina", back).ends_with("Puff sails 4")
    expect ["┏━ 1 ↘ Right", "2 ↘ Right", "3 → Straight", "4 ▌ Dam"].all(card => back.contains(card))
    expect back.contains("1824 ran in = 744 in the gutter + 356 drained + 724 out the end")

    next = press(game, "4 ")
    expect line_of("Mina", next).contains("Left") and line_of("Otto", next).contains("Hop")
    expect line_of("Priya", next).contains("Left")
    expect line_of("You", next).contains("reach 12, pool 75")
    quit(game)
  })
}

test "after Ctrl-C as I cross the line, I carry on at the end of that race" with scenarios {
  (seed, keys) = early_finish()
  on_machine(() => {
    practice = start_game("--seed {seed}")
    race_end = press(practice, "\r{keys} ").replace("u undo ", "").replace(" · practice", "")
    standings = press(practice, "\r")
      .replace("practice", "")
      .replace("These are the streets of --seed {seed}", "")
      .replace("? rules", "r record ? rules")
    kill(practice)
    expect race_end.contains("You cross the line 2nd") and standings.contains("for 4 points")

    first = start_with_fresh_seed(seed)
    first.type_text("\r{keys}\x03")
    expect first.wait_for_exit(1s) == 130

    second = start_game()
    expect screen(second).contains("Enter carry on: race 1, the finish")
    expect press(second, "\r") == race_end and press(second, "\r") == standings
    kill(second)

    third = start_game()
    expect screen(third).contains("Enter carry on: race 1, the standings")
    expect press(third, "\r") == standings and standings.contains("2 You 2nd 4 ")
    _ = press(third, "\r")
    kill(third)
    expect screen(start_game()).contains("Enter carry on: race 2, round 1")
  })
}

test "stopping after every step of a season changes nothing" with store {
  set_time_limit(120s)
  seed = each(3, 12)
  var rng = random.new(seed), steady = App(Game.practice(seed)), stopping = App(saved_game(seed))
  loop {
    slot = Slot(rng.below(hand_size))
    step(edit steady, slot)
    step(edit stopping, slot)
    if steady.game.position.season.is_over() { break }

    steady.skip_playback()
    stopping = App(saved_game(0))
    expect stopping.game.position.season == steady.game.position.season
      and stopping.game.position.stage == steady.game.position.stage
    expect stopping.game.position.heat.race == steady.game.position.heat.race
      and stopping.game.position.last_turns == steady.game.position.last_turns
    expect stopping.playback is none and stopping.selected == 0

    // The hidden cards are compared as they come to be drawn and played.
    if steady.game.position.heat.awaits_player() {
      expect stopping.game.position.heat.hand.cards == steady.game.position.heat.hand.cards
    }
  }

  expect stopping.game.position.season == steady.game.position.season
}

test "a season that's quit after every pick ends as in practice, and is recorded once"
    with scenarios {
  set_time_limit(120s)
  on_machine(() => {
    practice = start_game("--seed 12")
    expected = press(practice, whole_race.repeat(5)).lines().first_items(17).join("\n")
    expect expected.contains("Mina wins the season")
    quit(practice)

    var game = start_with_fresh_seed(12)
    loop {
      var shown = press(game, "\r")
      if shown.contains("Enter the next race") { shown = press(game, "\r") }
      shown = press(game, if shown.contains("see the standings") { "\r" } else { "1" })
      if shown.contains("Enter a new season") { break }

      quit(game)
      game = start_game()
    }

    final = screen(game)
    expect final.starts_with(expected.trim_prefix("practice"))
    expect ["Mina", "Otto", "Priya", "You"].map(name => points_of(name, final)) == [24, 18, 18, 5]

    record = press(game, "r")
    expect record.contains("1 played · 0 won · most points 5\n")
    expect record.contains("Seed Place Points Winner\n12 4th 5 Mina\n\n")
    for _ in 0..2 {
      kill(game)
      game = start_game()
      expect screen(game).contains("Enter play") and press(game, "r") == record
    }
  })
}

test "whatever I press, what's saved opens again, and has each season that's over once" (
  choices: Choices,
) with store {
  set_time_limit(120s)
  seeds = [12] + deal_fresh_seeds(choices.size)
  var me = Player(saved_game(12))
  for choice in choices { _ = me.choose(choice) }

  back = saved_game(me.position().season.seed)
  earlier = seeds.find(me.position().season.seed) else panic("that seed wasn't dealt")
  over = earlier + if me.position().season.is_over() { 1 } else { 0 }
  expect back.record.entries.map(entry => entry.seed) == seeds[..over]

  me.app.skip_playback()
  expect me.position().season.is_over() or back.position.heat.race == me.race()
}

test "with no fault, a file from the first release plays through every milestone" with scenarios {
  on_machine(() => {
    write_file(file, before_last_pick())
    expect play_through_milestones() == milestones.size - 1
  })
}

test "whenever a kill or a fault comes, nothing that I saw is undone, or recorded twice"
    with scenarios {
  set_time_limit(120s)
  on_machine(() => {
    write_file(file, before_last_pick())
    promised = simulate(play_through_milestones)
    wait(1m)

    game = start_game()
    page = screen(game)
    record = press(game, "r")
    reached = milestones.find_where(
      milestone => page.contains(milestone.hint)
        and record.contains("Winner\n{milestone.seasons}\n\n")
    )
    expect reached is some(at) and at >= promised
  })
}
