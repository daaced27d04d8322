import io
import server/scenarios {
  main_host, read_file_bytes, set_disk_fault, start_command, wait, write_file,
}
import ./helpers { early_finish, finish_race, line_of, whole_race }
import ./tests/machine {
  before_last_pick, file, folder, kill, move, on_machine, opening_of, points_of, press, quit,
  quit_anyway, remove_folder, screen, start_game, start_with_fresh_seed,
}

test "a game that's stopped as soon as the rivals' cards show carries on from there"
    with scenarios {
  on_machine(() => {
    first = start_with_fresh_seed(12)
    expect screen(first).contains("Enter play") and not screen(first).contains("practice")
    shown = press(first, "\r4")
    expect line_of("Mina", shown).ends_with("Puff") and shown.contains("round 1")
    match each(0..5) {
      0 => first.signal(:kill)
      1 => first.signal(:hup)
      2 => first.type_text("q")
      3 => first.type_text("\x03")
      else => scenarios.power_loss()
    }

    expect first.wait_for_exit(1s) is not none

    game = start_game()
    expect screen(game).contains("P A P E R")
    expect screen(game).contains("Enter carry on: race 1, round 2")

    back = press(game, "\r")
    expect line_of("You", back).contains("■■■■■· crisp reach 6, pool 39")
    expect line_of("Mina", back).ends_with("Puff sails 4")
    expect ["┏━ 1 ↘ Right", "2 ↘ Right", "3 → Straight", "4 ▌ Dam"].all(card => back.contains(card))
    expect back.contains("1824 ran in = 744 in the gutter + 356 drained + 724 out the end")

    next = press(game, "4 ")
    expect line_of("Mina", next).contains("Left") and line_of("Otto", next).contains("Hop")
    expect line_of("Priya", next).contains("Left")
    expect line_of("You", next).contains("reach 12, pool 75")
    quit(game)
  })
}

test "after Ctrl-C as I cross the line, I carry on at the end of that race" with scenarios {
  (seed, keys) = early_finish()
  on_machine(() => {
    practice = start_game("--seed {seed}")
    race_end = press(practice, "\r{keys} ").replace("u undo ", "").replace(" · practice", "")
    standings = press(practice, "\r")
      .replace("practice", "")
      .replace("These are the streets of --seed {seed}", "")
      .replace("? rules", "r record ? rules")
    kill(practice)
    expect race_end.contains("You cross the line 2nd") and standings.contains("for 4 points")

    first = start_with_fresh_seed(seed)
    first.type_text("\r{keys}\x03")
    expect first.wait_for_exit(1s) == 130

    second = start_game()
    expect screen(second).contains("Enter carry on: race 1, the finish")
    expect press(second, "\r") == race_end and press(second, "\r") == standings
    kill(second)

    third = start_game()
    expect screen(third).contains("Enter carry on: race 1, the standings")
    expect press(third, "\r") == standings and standings.contains("2 You 2nd 4 ")
    _ = press(third, "\r")
    kill(third)
    expect screen(start_game()).contains("Enter carry on: race 2, round 1")
  })
}

test "practice neither reads nor changes what's saved, and asks before it quits" with scenarios {
  on_machine(() => {
    first = start_with_fresh_seed(12)
    _ = press(first, "\r4 4")
    kill(first)
    before = read_file_bytes(file)

    practice = start_game("--seed 12")
    expect screen(practice).contains("This is practice") and screen(practice).contains("Enter play")
    expect press(practice, "\r").contains("race 1 of 5 · round 1")
    expect press(practice, "1q").contains("Go indoors?")
    practice.type_text("y")
    expect practice.wait_for_exit(1s) == 0

    expect before is not none and read_file_bytes(file) == before
    expect screen(start_game()).contains("Enter carry on: race 1, round 3")
  })
}

test "u never gives me a second pick in a saved season, before or after I stop" with scenarios {
  on_machine(() => {
    first = start_with_fresh_seed(12)
    shown = press(first, "\r4 ")
    before = read_file_bytes(file)
    expect press(first, "u") == shown and shown.contains("round 2")
    quit(first)

    game = start_game()
    expect press(game, "\ru").contains("round 2") and read_file_bytes(file) == before
  })
}

// Starts a game that has to give this reason for practice, plays a card in it, and quits.
fn expect_practice(reason: Str) {
  before = read_file_bytes(file)
  game = start_with_fresh_seed(7)
  expect screen(game).contains(reason) and screen(game).contains("this is practice")
  expect press(game, "\r").contains(opening_of(7))
  expect press(game, "1q").contains("Go indoors?")
  game.type_text("y")
  expect game.wait_for_exit(1s) == 0 and read_file_bytes(file) == before
}

test "a second game plays practice, and the first goes on saving" with scenarios {
  on_machine(() => {
    first = start_with_fresh_seed(12)
    _ = press(first, "\r4 ")
    expect_practice("Another game is running")
    _ = press(first, "4 ")
    quit(first)
    expect screen(start_game()).contains("Enter carry on: race 1, round 3")
  })
}

test "of games that start at the same moment, just one saves" with scenarios {
  on_machine(() => {
    games = simulate(only: [], () => {
      started = List.filled_by(3, _ => start_command("", has_terminal: true))
      wait(1m)
      started
    })

    expect games.all(game => screen(game).contains("P A P E R"))
    expect games.count(game => screen(game).contains("Another game is running")) == 2
    expect games.count(game => screen(game).contains("practice")) == 2
  })
}

test "if what's saved is cut short, the game says that it's damaged" with scenarios {
  on_machine(() => {
    first = start_with_fresh_seed(12)
    _ = press(first, "\r4")
    quit(first)
    whole = read_file_bytes(file) else panic("nothing is saved")
    write_file(file, whole[..whole.size / 2])
    expect_practice("What's saved is damaged")
  })
}

test "if XDG_STATE_HOME names a plain file, the game says that it can't use the folder"
    with scenarios {
  on_machine("/plain", () => {
    write_file("/plain", "mine")
    expect_practice("can't use the folder")
    expect read_file_bytes("/plain") == copy "mine".bytes
  })
}

test "while saving fails, the screen says so and q asks, and the next save catches up"
    with scenarios {
  on_machine(() => {
    game = start_with_fresh_seed(12)
    expect not press(game, "\r4 ").contains("not saved")

    set_disk_fault(each(:full, :error))
    cards_shown = press(game, "4")
    expect line_of("Otto", cards_shown).ends_with("Hop") and cards_shown.contains("not saved")
    picking = press(game, " ")
    expect picking.contains("round 3") and picking.contains("not saved")
    expect press(game, "q").contains("Go indoors?")
    _ = press(game, "n")

    set_disk_fault(:ok)
    expect not press(game, "1").contains("not saved")
    quit(game)
    expect screen(start_game()).contains("Enter carry on: race 1, round 4")
  })
}

test "a season that's quit after every pick ends as in practice, and is recorded once"
    with scenarios {
  set_time_limit(120s)
  on_machine(() => {
    practice = start_game("--seed 12")
    expected = press(practice, whole_race.repeat(5)).lines().first_items(17).join("\n")
    expect expected.contains("Mina wins the season")
    quit(practice)

    var game = start_with_fresh_seed(12)
    loop {
      var shown = press(game, "\r")
      if shown.contains("Enter the next race") { shown = press(game, "\r") }
      shown = press(game, if shown.contains("see the standings") { "\r" } else { "1" })
      if shown.contains("Enter a new season") { break }

      quit(game)
      game = start_game()
    }

    final = screen(game)
    expect final.starts_with(expected.trim_prefix("practice"))
    expect ["Mina", "Otto", "Priya", "You"].map(name => points_of(name, final)) == [24, 18, 18, 5]

    record = press(game, "r")
    expect record.contains("1 played · 0 won · most points 5\n")
    expect record.contains("Seed Place Points Winner\n12 4th 5 Mina\n\n")
    for _ in 0..2 {
      kill(game)
      game = start_game()
      expect screen(game).contains("Enter play") and press(game, "r") == record
    }
  })
}

test "I can give up a season once I've picked in it, and then a fresh seed is ready"
    with scenarios {
  set_time_limit(120s)
  on_machine(() => {
    game = start_with_fresh_seed(12)
    expect press(game, whole_race.repeat(5)).contains("Enter a new season")
    Random.below.answer_next(70)
    expect press(game, "\r").contains(opening_of(70))

    page = press(game, "?")
    expect not page.contains("give up") and press(game, "g") == page

    expect press(game, "\r1?g").contains("Give up this season?")
    expect press(game, "n").contains("Enter carry on: race 1, round 2")
    Random.below.answer_next(500)
    expect press(game, "gy") == page

    record = press(game, "r")
    expect record.contains("2 played · 0 won · most points 5\n")
    expect record.contains("Winner\n70 gave up\n12 4th 5 Mina\n\n")
    expect press(game, "r\r").contains(opening_of(500))

    kill(game)
    next = start_game()
    expect screen(next) == page and press(next, "r") == record
  })
}

const first_two = "105 2nd 19 Otto\n104 gave up"

// `keys` lead to this from the milestone before, and the screen then `shows` that. If the game is
// started again from there, it has this `hint`, and these `seasons` in its record. A `fresh_seed`
// is dealt to the season that the keys start.
data Milestone { keys: Text, shows: Text, hint: Text, seasons: Text, fresh_seed: Int? = none }

const milestones: List<Milestone> = [
  Milestone { keys: "\r", shows: "round 14", hint: "race 5, round 14", seasons: first_two },
  Milestone { keys: "1", shows: "Space skip", hint: "race 5, the finish", seasons: first_two },
  Milestone {
    keys: " \r",
    shows: "wins the season",
    hint: "Enter play",
    seasons: "12 4th 5 Mina\n{first_two}",
  },
  Milestone {
    keys: "\r1",
    shows: "Space skip",
    hint: "race 1, round 2",
    seasons: "12 4th 5 Mina\n{first_two}",
    fresh_seed: 70,
  },
  Milestone {
    keys: "?gy",
    shows: "Enter play",
    hint: "Enter play",
    seasons: "70 gave up\n12 4th 5 Mina\n{first_two}",
  },
]

// Plays for as long as the game keeps up. Returns the last milestone that it showed as saved.
fn play_through_milestones() -> Int {
  game = start_game()
  var promised = 0
  for at, milestone in milestones {
    if game.exit_code() is not none or screen(game).contains("practice") { break }

    if milestone.fresh_seed is some(seed) { Random.below.answer_next(seed) }
    shown = press(game, milestone.keys)
    if not shown.contains(milestone.shows) { break }
    if not shown.contains("not saved") { promised = at }
  }

  if game.exit_code() is none { game.signal(:kill) }
  promised
}

test "whenever a kill or a fault comes, nothing that I saw is undone, or recorded twice"
    with scenarios {
  set_time_limit(120s)
  on_machine(() => {
    write_file(file, before_last_pick())
    promised = simulate(play_through_milestones)
    wait(1m)

    game = start_game()
    page = screen(game)
    record = press(game, "r")
    reached = milestones.find_where(
      milestone => page.contains(milestone.hint)
        and record.contains("Winner\n{milestone.seasons}\n\n")
    )
    expect reached is some(at) and at >= promised
  })
}

test "with no fault, a file from the first release plays through every milestone" with scenarios {
  on_machine(() => {
    write_file(file, before_last_pick())
    expect play_through_milestones() == milestones.size - 1
  })
}

test "a second game says that it is practice all through its season, and the first never does"
    with scenarios {
  set_time_limit(120s)
  on_machine(() => {
    first = start_with_fresh_seed(12)
    second = start_with_fresh_seed(12)
    for _ in 0..5 {
      for (keys, expected) in [
        ("\r", "Enter play it"),
        ("1", "Space skip ahead"),
        (" {finish_race}", "see the standings"),
        ("\r", "You came"),
      ] {
        saved = press(first, keys)
        practice = press(second, keys)
        expect saved.contains(expected) and not saved.contains("practice")
        expect practice.contains(expected) and practice.contains("practice")
      }
    }
  })
}

test "a backup that I copy over the save of a running game is left as it is" with scenarios {
  set_time_limit(120s)
  on_machine(() => {
    first = start_with_fresh_seed(12)
    _ = press(first, whole_race.repeat(5))
    quit(first)
    backup = read_file_bytes(file) else panic("nothing is saved")
    remove_folder()

    game = start_game()
    expect not press(game, "\r1 ").contains("not saved")
    write_file(file, backup)
    expect press(game, "1 ").contains("not saved")
    quit_anyway(game)
    expect read_file_bytes(file) == backup
    expect press(start_game(), "r").contains("Winner\n12 4th 5 Mina\n\n")
  })
}

test "while the saved file is away, the game makes no other, and it saves again once that's back"
    with scenarios {
  on_machine(() => {
    game = start_with_fresh_seed(12)
    _ = press(game, "\r1 ")
    move(file, "/state/away")
    expect press(game, "1 ").contains("not saved")
    expect main_host().run_function(() => io.list_names(folder)).is_empty()

    move("/state/away", file)
    expect not press(game, "1 ").contains("not saved")
    quit(game)
    expect screen(start_game()).contains("Enter carry on: race 1, round 4")
  })
}

test "q tries a save that failed again, and so does y" with scenarios {
  on_machine(() => {
    game = start_with_fresh_seed(12)
    _ = press(game, "\r1 ")
    move(folder, "/state/away")
    expect press(game, "1 ").contains("not saved")

    has_asked = each(false, true)
    if has_asked { expect press(game, "q").contains("Go indoors?") }
    move("/state/away", folder)
    game.type_text(if has_asked { "y" } else { "q" })
    expect game.wait_for_exit(1s) == 0
    expect screen(start_game()).contains("Enter carry on: race 1, round 3")
  })
}

test "q asks if the folder has gone since the last save, and y doesn't make it again"
    with scenarios {
  on_machine(() => {
    game = start_with_fresh_seed(12)
    _ = press(game, "\r1 ")
    remove_folder()
    quit_anyway(game)
    expect main_host().run_function(() => io.list_names("/state")).is_empty()
  })
}

// Each move is undone by the next of its kind.
type Step = pick | pick_on_full_disk | move_folder | move_file | swap_with_backup
type Steps = List<Step> where it.size <= 8

fn swap_files(one: Path, other: Path) {
  main_host().run_function(() => {
    has_one = io.exists(one)
    if has_one { io.rename(one, "/state/spare") }
    if io.exists(other) { io.rename(other, one) }
    if has_one { io.rename("/state/spare", other) }
  })
}

test "q asks just when the next start would lack some play, and loses none that it could save" (
  steps: Steps,
  is_disk_full: Bool,
) with scenarios {
  set_time_limit(120s)
  on_machine(() => {
    backup = before_last_pick()
    write_file("/state/backup", backup)
    game = start_with_fresh_seed(12)
    _ = press(game, "\r4 ")

    var round = 2, is_folder_away = false
    for step in steps {
      file_now: Path = if is_folder_away { "/state/away/seasons" } else { file }
      match step {
        :pick | :pick_on_full_disk => {
          if step is :pick_on_full_disk { set_disk_fault(:full, optional: true) }
          _ = press(game, "4 ")
          set_disk_fault(:ok)
          round += 1
        }
        :move_folder => {
          swap_files(folder, "/state/away")
          is_folder_away = not is_folder_away
        }
        :move_file => swap_files(file_now, "/state/elsewhere")
        :swap_with_backup => swap_files(file_now, "/state/backup")
      }
    }

    could_save = not is_disk_full and read_file_bytes(file) is some(found) and found != backup
    if is_disk_full { set_disk_fault(:full, optional: true) }
    shown = press(game, "q")
    has_asked = game.wait_for_exit(1s) is none
    if has_asked {
      expect shown.contains("Go indoors?") and shown.ends_with("not saved")
      game.type_text("y")
    }

    expect game.wait_for_exit(1s) == 0
    set_disk_fault(:ok)
    is_kept = screen(start_game()).contains("Enter carry on: race 1, round {round} ")
    expect has_asked == not is_kept
    if could_save { expect is_kept }
  })
}

test "q doesn't ask if the save that failed had no play in it that the file lacks" with scenarios {
  on_machine(() => {
    write_file(file, before_last_pick())
    game = start_game()
    expect press(game, "\r1 \r").contains("Enter a new season")
    set_disk_fault(:full)
    expect press(game, "\r").contains("not saved")
    quit(game)
  })
}

test "q doesn't ask if all that the file lacks is rounds that the rivals raced without me"
    with scenarios {
  (seed, keys) = early_finish()
  on_machine(() => {
    var game = start_with_fresh_seed(seed)
    _ = press(game, "\r{keys}")
    has_stopped = each(false, true)
    if has_stopped {
      kill(game)
      game = start_game()
    }

    set_disk_fault(:full, optional: has_stopped)
    expect press(game, " ").contains("not saved") == not has_stopped
    quit(game)
  })
}

test "with the folder gone, q asks if there's a record to lose, and not if there's nothing"
    with scenarios {
  on_machine(() => {
    game = start_game()
    has_record = each(false, true)
    if has_record { _ = press(game, "\r1?gy") }
    remove_folder()
    if has_record { quit_anyway(game) } else { quit(game) }
  })
}

test "Ctrl-C and signals don't try a failed save again" with scenarios {
  on_machine(() => {
    game = start_with_fresh_seed(12)
    _ = press(game, "\r1 ")
    move(folder, "/state/away")
    _ = press(game, "1 ")
    move("/state/away", folder)
    if each(true, false) { game.type_text("\x03") } else { game.signal(:term) }
    expect game.wait_for_exit(1s) is not none
    expect screen(start_game()).contains("Enter carry on: race 1, round 2")
  })
}

// Newest first.
fn seeds_in(record: Str) -> List<Int> {
  rows = record.cut_text("Winner\n").1 else panic("it has no seasons")
  rows.lines().filter_map(row => (try row.words().first()).to_int())
}

test "a saved season shows its seed only once it's over" with scenarios {
  set_time_limit(120s)
  on_machine(() => {
    var game = start_with_fresh_seed(831374)
    for _ in 1..=4 {
      standings = press(game, whole_race)
      expect standings.contains("the next race")
      expect not standings.contains("seed") and not standings.contains("831374")
      quit(game)
      game = start_game()
      expect press(game, "\r") == standings
    }

    expect press(game, whole_race).contains("--seed 831374")
    expect seeds_in(press(game, "r")) == [831374]
  })
}

test "each saved season of a sitting draws a fresh seed" with scenarios {
  on_machine(() => {
    write_file(file, before_last_pick())
    game = start_game()
    expect press(game, "\r1 \r").contains("--seed 12")
    _ = press(game, "\r1?gy".repeat(3))
    seeds = seeds_in(press(game, "r")).first_items(4).sorted()
    expect seeds.has(12) and [1, 2, 3].all(at => seeds[at] > seeds[at - 1] + 1)
  })
}

test "practice goes on from the largest seed to the smallest, and a larger one is refused"
    with scenarios {
  set_time_limit(120s)
  on_machine(() => {
    game = start_game("--seed 9223372036854775807")
    final = press(game, whole_race.repeat(5))
    expect ["Priya", "Mina", "Otto", "You"].map(name => points_of(name, final)) == [26, 18, 16, 5]
    expect press(game, whole_race).contains("--seed -9223372036854775808")
    expect start_game("--seed 9223372036854775808").exit_code() == 2
  })
}

test "the question of giving up ignores q and outlasts a small window, and Ctrl-C keeps the season"
    with scenarios {
  on_machine(() => {
    game = start_game()
    question = press(game, "\r1?g")
    expect question.contains("Give up this season?") and press(game, "q") == question

    game.resize(60, 20)
    wait(1s)
    expect not screen(game).contains("Give up this season?")
    game.resize(80, 24)
    wait(1s)
    expect screen(game) == question

    game.type_text("\x03")
    expect game.wait_for_exit(1s) == 130

    next = start_game()
    expect screen(next).contains("race 1, round 2") and press(next, "r").contains("It's empty")
  })
}

test "the record ignores the keys of other pages, and stays behind q's question" with scenarios {
  on_machine(() => {
    game = start_game()
    record = press(game, "\r1?r")
    expect record.contains("Your record")
    for key in "?g1 ".chars { expect press(game, "{key}") == record }

    remove_folder()
    expect press(game, "q").contains("Go indoors?")
    expect press(game, "n") == record.replace("q quit", "q quit not saved")

    game.type_text("\x1b")
    wait(1s)
    expect screen(game).contains("P A P E R") and screen(game).contains("race 1, round 2")
  })
}

test "a season that I give up while the folder is away is saved by q, and recorded once"
    with scenarios {
  on_machine(() => {
    game = start_with_fresh_seed(12)
    _ = press(game, "\r1")
    move(folder, "/state/away")
    page = press(game, "?gy")
    expect page.contains("Enter play") and page.contains("not saved")
    move("/state/away", folder)
    quit(game)

    next = start_game()
    expect screen(next).contains("Enter play")
    record = press(next, "r")
    expect record.contains("1 played") and record.contains("Winner\n12 gave up\n\n")
  })
}

test "removing a damaged file starts afresh, and putting a copy back carries on" with scenarios {
  on_machine(() => {
    first = start_game()
    _ = press(first, "\r1")
    quit(first)
    whole = read_file_bytes(file) else panic("nothing is saved")
    write_file(file, whole[..whole.size - 1])
    damaged = start_game()
    expect screen(damaged).contains("What's saved is damaged")
    quit(damaged)

    main_host().run_function(() => io.remove(file))
    fresh = start_game()
    expect screen(fresh).contains("Enter play") and not screen(fresh).contains("practice")
    quit(fresh)

    write_file(file, whole)
    expect screen(start_game()).contains("race 1, round 2")
  })
}
