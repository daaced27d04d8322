// The page of rules and the record, and windows of other sizes.
import server/scenarios { wait }
import /src/game { Game }
import /src/helpers { finish_race, squeezed, twelve_seasons }
import /src/save_format { Saved }
import /src/store { put_on_disk }
import ./machine { on_machine, press, remove_folder, screen, start_game }
import ./players { Player, saved_game }

test "? shows the rules, which fit the screen and take no cards" {
  var me = Player(Game.practice(1), "\r")
  page = me.press("?1")
  expect page.contains("crisp 5/14, damp 4/10, soggy 3/6, pulp 2/0")
  expect page.contains("The places score 6, 4, 2, 1.") and page.contains("Enter play")
  expect me.press(each("\r", "?", "\x1b")).contains("round 1") and me.app.playback is none
}

test "r shows the record from the rules or the standings, and Enter, Esc or r goes back there"
    with store {
  var me = Player(saved_game(12))
  if each(false, true) {
    race_start = me.press("\r")
    expect not race_start.contains("r record") and me.press("r") == race_start
    _ = me.press(finish_race)
    _ = me.press("\r")
  }

  before = me.look()
  expect before.contains("r record") and me.press("r").contains("It's empty")
  expect me.press(each("\r", "\x1b", "r")) == before
}

test "a full record fits the screen, with its hint" with store {
  saved = Saved { record: twelve_seasons() }
  put_on_disk(saved)
  var me = Player(saved_game(1))
  expect squeezed(me.press("r")).ends_with("103 1st 22 You Enter, Esc or r go back q quit")
}

test "the record ignores the keys of other pages, and stays behind q's question" with scenarios {
  on_machine(() => {
    game = start_game()
    record = press(game, "\r1?r")
    expect record.contains("Your record")
    for key in "?g1 ".chars { expect press(game, "{key}") == record }

    remove_folder()
    expect press(game, "q").contains("Go indoors?")
    expect press(game, "n") == record.replace("q quit", "q quit not saved")

    game.type_text("\x1b")
    wait(1s)
    expect screen(game).contains("P A P E R") and screen(game).contains("race 1, round 2")
  })
}

test "a small window asks to be enlarged, and no card is played unseen" {
  var me = Player(Game.practice(1), "\r")
  me.session.resize(each((79, 24), (80, 23)))
  expect me.press("1").contains("at least 80 by 24") and me.race().rounds_played == 0
  _ = me.press("q")
  expect me.session.has_quit()
}

test "a screen of any size can be drawn" (columns: u8, rows: u8) {
  var me = Player(Game.practice(1), "\r")
  me.session.resize((Int(columns), Int(rows)))
  expect me.press("4").lines().size <= rows
}

test "a window of 192 columns shows the finishing line from the start, halfway down" {
  var me = Player(Game.practice(12))
  me.session.resize((192, 50))
  wide = me.press("\r")
  expect wide.contains("▀▄▀") and wide.lines()[13].contains("race 1 of 5 · round 1")

  me.session.resize((191, 50))
  expect not me.look().contains("▀▄▀")
}
