// q never loses play without asking, and never asks when all of it is saved.
import io
import server/scenarios { main_host, read_file_bytes, set_disk_fault, write_file }
import /src/game { Game }
import /src/helpers { early_finish, finish_race, squeezed }
import ./machine {
  before_last_pick, file, folder, kill, move, on_machine, press, quit, quit_anyway, remove_folder,
  screen, start_game, start_with_fresh_seed,
}
import ./players { Player }

// Each move is undone by the next of its kind.
type Step = pick | pick_on_full_disk | move_folder | move_file | swap_with_backup

type Steps = List<Step> where it.size <= 8

fn swap_files(one: Path, other: Path) {
  main_host().run_function(() => {
    has_one = io.exists(one)
    if has_one { io.rename(one, "/state/spare") }
    if io.exists(other) { io.rename(other, one) }
    if has_one { io.rename("/state/spare", other) }
  })
}

test "q asks before it throws a season away" {
  var me = Player(Game.practice(1), "\r")
  expect me.press("1 q1").contains("won't be saved") and not me.session.has_quit()
  expect not me.press(each("n", "\x1b")).contains("won't be saved")
  expect me.race().rounds_played == 1
  _ = me.press("qy")
  expect me.session.has_quit()
}

test "q asks at the start of a later race, and not once the season is over" {
  var me = Player(Game.practice(1), "\r")
  for number in 1..=5 {
    if number > 1 { expect me.press("\rq").contains("won't be saved") }
    _ = me.press("n")
    _ = me.press(finish_race)
    _ = me.press("\r")
  }

  expect not me.session.has_quit()
  _ = me.press("q")
  expect me.session.has_quit()
}

test "in a window of 30 by 4, I can see how to answer q, and each key does as it says" {
  var me = Player(Game.practice(1), "\r1 ")
  me.session.resize((30, 4))
  question = me.press("q")
  expect question.contains("y quit") and question.contains("n keep racing")
  expect not me.press("n").contains("Go indoors?") and not me.session.has_quit()
  _ = me.press("qy")
  expect me.session.has_quit()
}

test "every window of at least 30 by 4 shows how to quit, and all of the question that follows" {
  set_time_limit(120s)
  var me = Player(Game.practice(1), "\r1 ")
  for columns in 30..=82 {
    for rows in 4..=26 {
      me.session.resize((columns, rows))
      words = squeezed(me.look())
      expect words.contains("q to quit") or words.contains("q quit")

      question = me.press("q")
      expect question.contains("y quit") and question.contains("n keep racing")
      expect question.contains("Go indoors?") and question.contains("won't be saved")
      _ = me.press("n")
    }
  }
}

test "q tries a save that failed again, and so does y" with scenarios {
  on_machine(() => {
    game = start_with_fresh_seed(12)
    _ = press(game, "\r1 ")
    move(folder, "/state/away")
    expect press(game, "1 ").contains("not saved")

    has_asked = each(false, true)
    if has_asked { expect press(game, "q").contains("Go indoors?") }
    move("/state/away", folder)
    game.type_text(if has_asked { "y" } else { "q" })
    expect game.wait_for_exit(1s) == 0
    expect screen(start_game()).contains("Enter carry on: race 1, round 3")
  })
}

test "q asks if the folder has gone since the last save, and y doesn't make it again"
    with scenarios {
  on_machine(() => {
    game = start_with_fresh_seed(12)
    _ = press(game, "\r1 ")
    remove_folder()
    quit_anyway(game)
    expect main_host().run_function(() => io.list_names("/state")).is_empty()
  })
}

test "q asks just when the next start would lack some play, and loses none that it could save" (
  steps: Steps,
  is_disk_full: Bool,
) with scenarios {
  set_time_limit(120s)
  on_machine(() => {
    backup = before_last_pick()
    write_file("/state/backup", backup)
    game = start_with_fresh_seed(12)
    _ = press(game, "\r4 ")

    var round = 2, is_folder_away = false
    for step in steps {
      file_now: Path = if is_folder_away { "/state/away/seasons" } else { file }
      match step {
        :pick | :pick_on_full_disk => {
          if step is :pick_on_full_disk { set_disk_fault(:full, optional: true) }
          _ = press(game, "4 ")
          set_disk_fault(:ok)
          round += 1
        }
        :move_folder => {
          swap_files(folder, "/state/away")
          is_folder_away = not is_folder_away
        }
        :move_file => swap_files(file_now, "/state/elsewhere")
        :swap_with_backup => swap_files(file_now, "/state/backup")
      }
    }

    could_save = not is_disk_full and read_file_bytes(file) is some(found) and found != backup
    if is_disk_full { set_disk_fault(:full, optional: true) }
    shown = press(game, "q")
    has_asked = game.wait_for_exit(1s) is none
    if has_asked {
      expect shown.contains("Go indoors?") and shown.ends_with("not saved")
      game.type_text("y")
    }

    expect game.wait_for_exit(1s) == 0
    set_disk_fault(:ok)
    is_kept = screen(start_game()).contains("Enter carry on: race 1, round {round} ")
    expect has_asked == not is_kept
    if could_save { expect is_kept }
  })
}

test "q doesn't ask if the save that failed had no play in it that the file lacks" with scenarios {
  on_machine(() => {
    write_file(file, before_last_pick())
    game = start_game()
    expect press(game, "\r1 \r").contains("Enter a new season")
    set_disk_fault(:full)
    expect press(game, "\r").contains("not saved")
    quit(game)
  })
}

test "q doesn't ask if all that the file lacks is rounds that the rivals raced without me"
    with scenarios {
  (seed, keys) = early_finish()
  on_machine(() => {
    var game = start_with_fresh_seed(seed)
    _ = press(game, "\r{keys}")
    has_stopped = each(false, true)
    if has_stopped {
      kill(game)
      game = start_game()
    }

    set_disk_fault(:full, optional: has_stopped)
    expect press(game, " ").contains("not saved") == not has_stopped
    quit(game)
  })
}

test "with the folder gone, q asks if there's a record to lose, and not if there's nothing"
    with scenarios {
  on_machine(() => {
    game = start_game()
    has_record = each(false, true)
    if has_record { _ = press(game, "\r1?gy") }
    remove_folder()
    if has_record { quit_anyway(game) } else { quit(game) }
  })
}

test "Ctrl-C and signals don't try a failed save again" with scenarios {
  on_machine(() => {
    game = start_with_fresh_seed(12)
    _ = press(game, "\r1 ")
    move(folder, "/state/away")
    _ = press(game, "1 ")
    move("/state/away", folder)
    if each(true, false) { game.type_text("\x03") } else { game.signal(:term) }
    expect game.wait_for_exit(1s) is not none
    expect screen(start_game()).contains("Enter carry on: race 1, round 2")
  })
}
