// Practice changes nothing that's saved, and says what it is. It's also what a game falls back on
// when it can't save.
import io
import server/scenarios { main_host, read_file_bytes, start_command, wait, write_file }
import /src/drawing { min_columns }
import /src/game { Game }
import /src/helpers { finish_race, generated_street, whole_race, with_skips }
import /src/race { Seat }
import /src/store { Trouble }
import /src/street { Kind }
import ./machine {
  file, kill, on_machine, opening_of, press, quit, screen, start_game, start_with_fresh_seed,
}
import ./players { Choices, Player, hint_of, saved_game }

// Starts a game that has to give this reason for practice, plays a card in it, and quits.
fn expect_practice(reason: Str) {
  before = read_file_bytes(file)
  game = start_with_fresh_seed(7)
  expect screen(game).contains(reason) and screen(game).contains("this is practice")
  expect press(game, "\r").contains(opening_of(7))
  expect press(game, "1q").contains("Go indoors?")
  game.type_text("y")
  expect game.wait_for_exit(1s) == 0 and read_file_bytes(file) == before
}

test "practice neither reads nor changes what's saved, and asks before it quits" with scenarios {
  on_machine(() => {
    first = start_with_fresh_seed(12)
    _ = press(first, "\r4 4")
    kill(first)
    before = read_file_bytes(file)

    practice = start_game("--seed 12")
    expect screen(practice).contains("This is practice") and screen(practice).contains("Enter play")
    expect press(practice, "\r").contains("race 1 of 5 · round 1")
    expect press(practice, "1q").contains("Go indoors?")
    practice.type_text("y")
    expect practice.wait_for_exit(1s) == 0

    expect before is not none and read_file_bytes(file) == before
    expect screen(start_game()).contains("Enter carry on: race 1, round 3")
  })
}

test "in practice, r and g do nothing and have no hints" {
  var me = Player(Game.practice(12))
  page = me.look()
  expect not page.contains("r record") and me.press("r") == page

  _ = me.press("\r")
  _ = me.press(finish_race)
  table_shown = me.press("\r")
  expect not table_shown.contains("r record") and me.press("r") == table_shown
  expect me.press("?") == page and me.press("gy") == page and me.position().season.seed == 12
}

test "whatever I press, the screen says practice just when it is" (
  is_saved: Bool,
  trouble: Trouble?,
  races_run: Seat,
  choices: Choices,
) with store {
  set_time_limit(120s)
  var me = if is_saved { Player(saved_game(12)) } else { Player(Game.practice(12, trouble)) }

  _ = me.press(whole_race.repeat(races_run))
  for choice in choices {
    expect me.look().contains("practice") == not is_saved
    _ = me.choose(choice)
  }
}

test "as teatime nears, the word practice leaves room for all of the heading and the hint" {
  var me = Player(Game.practice(256), "{whole_race}\r")
  _ = me.press(with_skips("312124142141112132112412231344"))

  screen = me.look()
  expect screen.contains("Hawthorn Grove · race 2 of 5 · round 31 of 40, and then it's teatime")
  expect hint_of(screen)
    == "1-4 play a card   ←→ look at a card   Enter play it   u undo   ? rules   q quit"
  expect screen.contains("practice")

  // There would be room on the street with the longest name too.
  names = List.filled_by(500, seed => generated_street(seed, Kind.all[seed % 5]).name)
  longest = names.max_by(name => name.size) else panic("there are 500")
  expect screen.lines()[0].trim().replace("Hawthorn Grove", longest).char_count() <= min_columns
}

test "a second game says that it is practice all through its season, and the first never does"
    with scenarios {
  set_time_limit(120s)
  on_machine(() => {
    first = start_with_fresh_seed(12)
    second = start_with_fresh_seed(12)
    for _ in 0..5 {
      for (keys, expected) in [
        ("\r", "Enter play it"),
        ("1", "Space skip ahead"),
        (" {finish_race}", "see the standings"),
        ("\r", "You came"),
      ] {
        saved = press(first, keys)
        practice = press(second, keys)
        expect saved.contains(expected) and not saved.contains("practice")
        expect practice.contains(expected) and practice.contains("practice")
      }
    }
  })
}

test "a second game plays practice, and the first goes on saving" with scenarios {
  on_machine(() => {
    first = start_with_fresh_seed(12)
    _ = press(first, "\r4 ")
    expect_practice("Another game is running")
    _ = press(first, "4 ")
    quit(first)
    expect screen(start_game()).contains("Enter carry on: race 1, round 3")
  })
}

test "of games that start at the same moment, just one saves" with scenarios {
  on_machine(() => {
    games = simulate(only: [], () => {
      started = List.filled_by(3, _ => start_command("", has_terminal: true))
      wait(1m)
      started
    })

    expect games.all(game => screen(game).contains("P A P E R"))
    expect games.count(game => screen(game).contains("Another game is running")) == 2
    expect games.count(game => screen(game).contains("practice")) == 2
  })
}

test "if XDG_STATE_HOME names a plain file, the game says that it can't use the folder"
    with scenarios {
  on_machine("/plain", () => {
    write_file("/plain", "mine")
    expect_practice("can't use the folder")
    expect read_file_bytes("/plain") == copy "mine".bytes
  })
}

test "if what's saved is cut short, the game says that it's damaged" with scenarios {
  on_machine(() => {
    first = start_with_fresh_seed(12)
    _ = press(first, "\r4")
    quit(first)
    whole = read_file_bytes(file) else panic("nothing is saved")
    write_file(file, whole[..whole.size / 2])
    expect_practice("What's saved is damaged")
  })
}

test "removing a damaged file starts afresh, and putting a copy back carries on" with scenarios {
  on_machine(() => {
    first = start_game()
    _ = press(first, "\r1")
    quit(first)
    whole = read_file_bytes(file) else panic("nothing is saved")
    write_file(file, whole[..whole.size - 1])
    damaged = start_game()
    expect screen(damaged).contains("What's saved is damaged")
    quit(damaged)

    main_host().run_function(() => io.remove(file))
    fresh = start_game()
    expect screen(fresh).contains("Enter play") and not screen(fresh).contains("practice")
    quit(fresh)

    write_file(file, whole)
    expect screen(start_game()).contains("race 1, round 2")
  })
}
