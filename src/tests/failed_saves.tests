// A save that fails says so, and a file that something else has changed is left alone.
import io
import server/scenarios { main_host, read_file_bytes, set_disk_fault, write_file }
import /src/helpers { line_of, squeezed, whole_race }
import /src/store { fill_disk }
import ./machine {
  file, folder, move, on_machine, press, quit, quit_anyway, remove_folder, screen, start_game,
  start_with_fresh_seed,
}
import ./players { Player, saved_game }

test "after a save has failed, every screen says so beside all of its hint, and q asks" with store {
  set_time_limit(120s)
  var me = Player(saved_game(12))
  fill_disk()
  _ = me.press("\r")
  while not me.position().season.is_over() {
    key = if me.app.playback is not none {
      " "
    } else if me.position().heat.awaits_player() {
      "1"
    } else {
      "\r"
    }

    expect squeezed(me.press(key)).ends_with("q quit not saved")
  }

  expect squeezed(me.press("?")).ends_with("q quit not saved")
  me.session.resize((30, 4))
  expect me.look().contains("not saved") and squeezed(me.look()).contains("q to quit")

  question = me.press("q")
  expect question.contains("Latest play is not saved") and question.contains("y quit")
  expect not me.session.has_quit()
}

test "while saving fails, the screen says so and q asks, and the next save catches up"
    with scenarios {
  on_machine(() => {
    game = start_with_fresh_seed(12)
    expect not press(game, "\r4 ").contains("not saved")

    set_disk_fault(each(:full, :error))
    cards_shown = press(game, "4")
    expect line_of("Otto", cards_shown).ends_with("Hop") and cards_shown.contains("not saved")
    picking = press(game, " ")
    expect picking.contains("round 3") and picking.contains("not saved")
    expect press(game, "q").contains("Go indoors?")
    _ = press(game, "n")

    set_disk_fault(:ok)
    expect not press(game, "1").contains("not saved")
    quit(game)
    expect screen(start_game()).contains("Enter carry on: race 1, round 4")
  })
}

test "a backup that I copy over the save of a running game is left as it is" with scenarios {
  set_time_limit(120s)
  on_machine(() => {
    first = start_with_fresh_seed(12)
    _ = press(first, whole_race.repeat(5))
    quit(first)
    backup = read_file_bytes(file) else panic("nothing is saved")
    remove_folder()

    game = start_game()
    expect not press(game, "\r1 ").contains("not saved")
    write_file(file, backup)
    expect press(game, "1 ").contains("not saved")
    quit_anyway(game)
    expect read_file_bytes(file) == backup
    expect press(start_game(), "r").contains("Winner\n12 4th 5 Mina\n\n")
  })
}

test "while the saved file is away, the game makes no other, and it saves again once that's back"
    with scenarios {
  on_machine(() => {
    game = start_with_fresh_seed(12)
    _ = press(game, "\r1 ")
    move(file, "/state/away")
    expect press(game, "1 ").contains("not saved")
    expect main_host().run_function(() => io.list_names(folder)).is_empty()

    move("/state/away", file)
    expect not press(game, "1 ").contains("not saved")
    quit(game)
    expect screen(start_game()).contains("Enter carry on: race 1, round 4")
  })
}
