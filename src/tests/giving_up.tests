// Giving up a saved season, and the question that comes first.
import server/scenarios { wait }
import /src/helpers { finish_race, squeezed, whole_race }
import /src/store { fill_disk }
import ./machine {
  folder, kill, move, on_machine, opening_of, press, quit, screen, start_game,
  start_with_fresh_seed,
}
import ./players { Player, saved_game }

test "g works only on the rules, and its question takes only y, n or Esc" with store {
  var me = Player(saved_game(12))
  picking = me.press("\r1 ")
  expect not picking.contains("give up") and me.press("gy") == picking

  page = me.press("?")
  question = me.press("g")
  expect page.contains("g give up") and question.contains("y give up   n keep it")
  expect me.press("\rr?1 ") == question
  expect me.press(each("n", "\x1b")) == page and me.app.game.record.entries.is_empty()
}

test "a small window hides the question of giving up, so that q works and y gives nothing up"
    with store {
  var me = Player(saved_game(12), "\r1?g")
  me.session.resize((30, 4))
  expect squeezed(me.press("y")).contains("q to quit") and me.app.game.record.entries.is_empty()
  _ = me.press("q")
  expect me.session.has_quit()
}

test "the question of giving up ignores q and outlasts a small window, and Ctrl-C keeps the season"
    with scenarios {
  on_machine(() => {
    game = start_game()
    question = press(game, "\r1?g")
    expect question.contains("Give up this season?") and press(game, "q") == question

    game.resize(60, 20)
    wait(1s)
    expect not screen(game).contains("Give up this season?")
    game.resize(80, 24)
    wait(1s)
    expect screen(game) == question

    game.type_text("\x03")
    expect game.wait_for_exit(1s) == 130

    next = start_game()
    expect screen(next).contains("race 1, round 2") and press(next, "r").contains("It's empty")
  })
}

test "q can ask over the question of giving up, which is back once I answer n" with store {
  var me = Player(saved_game(12))
  fill_disk()
  _ = me.press("\r1")
  question = me.press("?g")
  me.session.resize((60, 20))
  _ = me.press("q")
  me.session.resize((80, 24))
  expect me.look().contains("Go indoors?") and me.press("n") == question
}

test "a season can be given up until its final standings appear, and not after" with store {
  var me = Player(saved_game(12))
  for _ in 0..4 { _ = me.press(whole_race) }
  _ = me.press("\r{finish_race}")
  has_seen_standings = each(false, true)
  if has_seen_standings { _ = me.press("\r") }

  page = me.press("?gygy")
  expect page.contains("Enter play") and not page.contains("give up")
  expect me.app.game.record.entries.map(entry => entry.finish is not none) == [has_seen_standings]
}

test "I can give up a season once I've picked in it, and then a fresh seed is ready"
    with scenarios {
  set_time_limit(120s)
  on_machine(() => {
    game = start_with_fresh_seed(12)
    expect press(game, whole_race.repeat(5)).contains("Enter a new season")
    Random.below.answer_next(70)
    expect press(game, "\r").contains(opening_of(70))

    page = press(game, "?")
    expect not page.contains("give up") and press(game, "g") == page

    expect press(game, "\r1?g").contains("Give up this season?")
    expect press(game, "n").contains("Enter carry on: race 1, round 2")
    Random.below.answer_next(500)
    expect press(game, "gy") == page

    record = press(game, "r")
    expect record.contains("2 played · 0 won · most points 5\n")
    expect record.contains("Winner\n70 gave up\n12 4th 5 Mina\n\n")
    expect press(game, "r\r").contains(opening_of(500))

    kill(game)
    next = start_game()
    expect screen(next) == page and press(next, "r") == record
  })
}

test "a season that I give up while the folder is away is saved by q, and recorded once"
    with scenarios {
  on_machine(() => {
    game = start_with_fresh_seed(12)
    _ = press(game, "\r1")
    move(folder, "/state/away")
    page = press(game, "?gy")
    expect page.contains("Enter play") and page.contains("not saved")
    move("/state/away", folder)
    quit(game)

    next = start_game()
    expect screen(next).contains("Enter play")
    record = press(next, "r")
    expect record.contains("1 played") and record.contains("Winner\n12 gave up\n\n")
  })
}
