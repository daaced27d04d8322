// A saved season has a fresh seed, which shows only once it's over. Practice goes on to the next.
import server/scenarios { write_file }
import /src/game { Game }
import /src/helpers { finish_race, whole_race }
import /src/race { Seat, seats }
import /src/store { Trouble }
import ./machine {
  before_last_pick, file, on_machine, points_of, press, quit, start_game, start_with_fresh_seed,
}
import ./players { Player, deal_fresh_seeds, saved_game }

type FewChoices = List<u8> where it.size <= 30

// Newest first.
fn seeds_in(record: Str) -> List<Int> {
  rows = record.cut_text("Winner\n").1 else panic("it has no seasons")
  rows.lines().filter_map(row => (try row.words().first()).to_int())
}

test "a saved season shows its seed only once it's over" with scenarios {
  set_time_limit(120s)
  on_machine(() => {
    var game = start_with_fresh_seed(831374)
    for _ in 1..=4 {
      standings = press(game, whole_race)
      expect standings.contains("the next race")
      expect not standings.contains("seed") and not standings.contains("831374")
      quit(game)
      game = start_game()
      expect press(game, "\r") == standings
    }

    expect press(game, whole_race).contains("--seed 831374")
    expect seeds_in(press(game, "r")) == [831374]
  })
}

test "each saved season of a sitting draws a fresh seed" with scenarios {
  on_machine(() => {
    write_file(file, before_last_pick())
    game = start_game()
    expect press(game, "\r1 \r").contains("--seed 12")
    _ = press(game, "\r1?gy".repeat(3))
    seeds = seeds_in(press(game, "r")).first_items(4).sorted()
    expect seeds.has(12) and [1, 2, 3].all(at => seeds[at] > seeds[at - 1] + 1)
  })
}

test "whatever I press, each saved season has a fresh seed, which shows only once it's over" (
  races_run: Seat,
  choices: FewChoices,
) with store {
  set_time_limit(120s)
  seeds = [831_374] + deal_fresh_seeds(choices.size)
  var me = Player(saved_game(seeds[0]))
  _ = me.press(whole_race.repeat(races_run + 1))
  for choice in choices {
    screen = me.press(["\r", "1", " ", "?", "r", "g", "?gy", "{finish_race}\r"][choice % 8])
    over = me.app.game.record.entries.size
    expect me.position().season.seed
      == seeds[if me.position().season.is_over() { over - 1 } else { over }]
    expect seeds[over..].all(seed => not screen.contains("{seed}"))
  }
}

test "practice shows its seed on all of its standings, and goes on to the next seed" {
  var me = Player(Game.practice(12, each(none, some(Trouble.in_use))))
  for _ in 0..5 { expect me.press(whole_race).contains("--seed 12") }
  expect seats.map(seat => me.position().season.points(seat)) == [5, 24, 18, 18]
  expect me.press(whole_race).contains("--seed 13")
}

test "practice goes on from the largest seed to the smallest, and a larger one is refused"
    with scenarios {
  set_time_limit(120s)
  on_machine(() => {
    game = start_game("--seed 9223372036854775807")
    final = press(game, whole_race.repeat(5))
    expect ["Priya", "Mina", "Otto", "You"].map(name => points_of(name, final)) == [26, 18, 16, 5]
    expect press(game, whole_race).contains("--seed -9223372036854775808")
    expect start_game("--seed 9223372036854775808").exit_code() == 2
  })
}
