// A Session runs the view with no terminal.
import ./drawing { ordinal }
import ./game { Game }
import ./heat { player }
import ./helpers { early_finish, finish_race, line_of, squeezed, whole_race, with_skips }
import ./race
import ./save_format
import ./store { fill_disk, put_on_disk }
import ./street
import ./tests/player as players { Choices, Player, deal_fresh_seeds, hint_of, saved_game }

with store

const left = "\x1b[D"
const right = "\x1b[C"

fn last_card_of(me: Player) -> cards.Card? {
  me.position().last_turns.first_where(turn => turn.seat == player)?.move.card
}

test "a race opens with the street, the hand and the keys, and none of the rivals' cards" {
  var me = Player(Game.practice(1), "\r")
  screen = me.look()
  expect screen.contains("Close · race 1 of 5 · round 1") and screen.contains("q quit")
  expect screen.contains("4 ▌ Dam") and screen.contains("▜Y▛")
  expect screen.lines()[14].trim() == "2 Mina   ■■■■■■ crisp   reach 3"
}

test "a number plays that card" {
  var me = Player(Game.practice(1), "\r")
  slot = each(0..4)
  card = me.position().heat.hand.cards[slot]
  _ = me.press("{slot + 1}")
  expect last_card_of(me) == card and me.race().rounds_played == 1
  expect me.press(" ").contains("┏━ {slot + 1} ")
}

test "the arrows look at a card without playing it, and Enter plays it" {
  var me = Player(Game.practice(1), "\r")
  expect me.press(right + left + left).contains("┏━ 4 ▌ Dam")
  expect me.race().rounds_played == 0
  _ = me.press("\r")
  expect last_card_of(me) == :dam
}

test "the course on the water is the marked card's" {
  var me = Player(Game.practice(1), "\r")
  landing = me.look().lines().first_where(line => line.contains("[3]"))
  dam_landing = me.press(left).lines().first_where(line => line.contains("[3]"))
  expect landing is not none and dam_landing is not none and dam_landing != landing
}

test "I still pick every card once my paper has given out" {
  var me = Player(Game.practice(1), "\r")
  _ = me.press("4 ".repeat(6) + "4")
  screen = if each(true, false) { me.press(" ") } else { me.wait(100) }
  expect me.race().boats[player].paper == 0 and screen.contains("round 8")
  expect me.app.playback is none
}

test "once my paper has given out, nothing promises me a pool" {
  var me = Player(Game.practice(1), "\r")
  screen = me.press("4 ".repeat(6))
  expect screen.contains("······ pulp") and screen.contains("pool 0")
  expect not screen.contains("build a pool")
  expect screen.lines().all(line => not (line.contains("You ") and line.contains("holds the pool")))
}

test "a downspout over my pool adds to it, as the Dam's forecast says" {
  var me = Player(Game.practice(19))
  expect me.press("\r4 2 ").lines()[20].ends_with("│ next reach 11    │")

  screen = me.press("4 ")
  expect line_of("You", screen).contains("reach 11, pool 69")
  expect line_of("Mina", screen).contains("Left") and line_of("Otto", screen).contains("Hop")
  expect line_of("Priya", screen).contains("Left")
}

test "the cards are shown, then the moves, and then it's my turn again" {
  var me = Player(Game.practice(1), "\r")
  shown = me.press("4")
  expect shown.contains("round 1") and shown.contains("▌ Dam") and not shown.contains("aground")
  expect me.wait(12).contains("2, runs aground")
  expect me.wait(60).contains("round 2") and me.app.playback is none
}

test "Space skips the playback, as its hint says, and plays nothing" {
  var me = Player(Game.practice(12))
  playing = me.press("\r4")
  expect playing.contains("Space skip ahead") and not playing.contains("Enter")

  picking = me.press(" ")
  expect picking.contains("round 2") and picking.contains("Enter play it")
  expect me.race().rounds_played == 1
}

test "a skip that comes too late plays no card" {
  var me = Player(Game.practice(12), "\r4")
  _ = me.watch()
  late = me.press("   ")
  expect late.contains("round 2") and me.app.playback is none
  expect line_of("You", late).contains("■■■■■· crisp   reach 6, pool 39")

  _ = me.press("\r")
  expect line_of("You", me.watch()).contains("■■■■·· crisp   reach 12, pool 75")
}

test "Enter and the numbers do nothing during the playback, and aren't kept for later" {
  var me = Player(Game.practice(12)), patient = Player(Game.practice(12))
  expect me.press("\r4" + each("\r1", "\r", "1", "2", "3", "4")) == patient.press("\r4")
  while patient.app.playback is not none { expect me.wait(1) == patient.wait(1) }
  expect me.wait(100).contains("round 2") and me.position().heat.awaits_player()
  expect me.race().rounds_played == 1
}

type Effect = skips | plays_my_card | takes_back | neither

// Tries the event on a copy of the game.
fn effect_of(event: tui.Event, before: Player) -> Effect {
  var me = copy before
  me.session.send_event(event)
  _ = me.look()
  if me.race().rounds_played < before.race().rounds_played { return :takes_back }
  if before.position().heat.awaits_player() and me.race() != before.race() { return :plays_my_card }
  if before.app.playback is not none and me.app.playback is none { :skips } else { :neither }
}

test "no key that skips the playback ever plays a card of mine, however early or late it comes" {
  set_time_limit(120s)
  var me = Player(Game.practice(1))
  var skipping = List<tui.Event>(), playing = List<tui.Event>()
  _ = me.press("\r")
  while me.app.playback is not none or not me.race().is_over() {
    for event in me.session.active_events() {
      match effect_of(event, me) {
        :skips => skipping.push_unique(event)
        :plays_my_card => playing.push_unique(event)
        :takes_back => expect event == :key(:char('u'), :plain)
        :neither => {}
      }
    }

    _ = if me.app.playback is none { me.press("1") } else { me.wait(10) }
  }

  expect not skipping.is_empty() and not playing.is_empty()
  expect skipping.filter(event => playing.has(event)) == []
  expect not playing.has(:key(:char('u'), :plain))
}

test "Space does nothing on the rules, at the end of a race or on the standings, and Enter goes on" {
  var me = Player(Game.practice(12))
  page = me.look()
  expect page.contains("P A P E R") and me.press(" ") == page
  expect me.press("\r").contains("race 1 of 5 · round 1")

  banner = me.press(finish_race)
  expect banner.contains("Enter see the standings") and me.press(" ") == banner

  table_shown = me.press("\r")
  expect table_shown.contains("Enter the next race") and me.press(" ") == table_shown
  expect me.press("\r").contains("race 2 of 5 · round 1")
}

test "five races make a season, and then a new one begins" {
  var me = Player(Game.practice(1), "\r")
  for number in 1..=5 {
    expect me.look().contains("race {number} of 5 · round 1")
    expect me.race() == me.position().season.next_heat().race
    banner = me.press(finish_race)
    expect banner.contains("see the standings")

    placings = me.race().placings()
    place = placings.find(player) else panic("I have no place")
    expect banner.contains(
      if me.race().finishers.has(player) {
        "You cross the line {ordinal(place)}!"
      } else {
        "The others are home, and you come 4th."
      }
    )

    table_shown = me.press("\r")
    expect me.position().season.results.size == number
      and me.position().season.results.last() == placings
    expect table_shown.contains("You came {ordinal(place)} on {me.race().street.name}")
    expect table_shown.contains("★") == (number == 5)
    _ = me.press("\r")
  }

  expect me.look().contains("race 1 of 5") and me.position().season.seed == 2
}

test "once I'm over the line, the others race on by themselves, to the same end if I skip it" {
  (seed, keys) = early_finish()
  var me = Player(Game.practice(seed), "\r"), impatient = Player(Game.practice(seed), "\r")
  expect me.press(keys) == impatient.press(keys) and me.position().is_watching()
  expect me.watch().contains("You cross the line") and me.race().is_over()
  expect impatient.press("\r1234").contains("Space skip ahead")
  expect impatient.press(" ") == me.look()
}

test "? shows the rules, which fit the screen and take no cards" {
  var me = Player(Game.practice(1), "\r")
  page = me.press("?1")
  expect page.contains("crisp 5/14, damp 4/10, soggy 3/6, pulp 2/0")
  expect page.contains("The places score 6, 4, 2, 1.") and page.contains("Enter play")
  expect me.press(each("\r", "?", "\x1b")).contains("round 1") and me.app.playback is none
}

test "q asks before it throws a season away" {
  var me = Player(Game.practice(1), "\r")
  expect me.press("1 q1").contains("won't be saved") and not me.session.has_quit()
  expect not me.press(each("n", "\x1b")).contains("won't be saved")
  expect me.race().rounds_played == 1
  _ = me.press("qy")
  expect me.session.has_quit()
}

test "in a window of 30 by 4, I can see how to answer q, and each key does as it says" {
  var me = Player(Game.practice(1), "\r1 ")
  me.session.resize((30, 4))
  question = me.press("q")
  expect question.contains("y quit") and question.contains("n keep racing")
  expect not me.press("n").contains("Go indoors?") and not me.session.has_quit()
  _ = me.press("qy")
  expect me.session.has_quit()
}

test "every window of at least 30 by 4 shows how to quit, and all of the question that follows" {
  set_time_limit(120s)
  var me = Player(Game.practice(1), "\r1 ")
  for columns in 30..=82 {
    for rows in 4..=26 {
      me.session.resize((columns, rows))
      words = squeezed(me.look())
      expect words.contains("q to quit") or words.contains("q quit")

      question = me.press("q")
      expect question.contains("y quit") and question.contains("n keep racing")
      expect question.contains("Go indoors?") and question.contains("won't be saved")
      _ = me.press("n")
    }
  }
}

test "q asks at the start of a later race, and not once the season is over" {
  var me = Player(Game.practice(1), "\r")
  for number in 1..=5 {
    if number > 1 { expect me.press("\rq").contains("won't be saved") }
    _ = me.press("n")
    _ = me.press(finish_race)
    _ = me.press("\r")
  }

  expect not me.session.has_quit()
  _ = me.press("q")
  expect me.session.has_quit()
}

test "no keys break the game, and the water always adds up" (seed: Int, choices: Choices) {
  set_time_limit(120s)
  var me = Player(Game.practice(seed), "\r")
  for choice in choices {
    _ = me.choose(choice)
    _ = me.wait(1)
    gutter = me.race().gutter
    expect gutter.total() + gutter.drained + gutter.left_the_end == gutter.arrived
  }
}

test "a small window asks to be enlarged, and no card is played unseen" {
  var me = Player(Game.practice(1), "\r")
  me.session.resize(each((79, 24), (80, 23)))
  expect me.press("1").contains("at least 80 by 24") and me.race().rounds_played == 0
  _ = me.press("q")
  expect me.session.has_quit()
}

test "a screen of any size can be drawn" (columns: u8, rows: u8) {
  var me = Player(Game.practice(1), "\r")
  me.session.resize((Int(columns), Int(rows)))
  expect me.press("4").lines().size <= rows
}

test "after a save has failed, every screen says so beside all of its hint, and q asks" {
  set_time_limit(120s)
  var me = Player(saved_game(12))
  fill_disk()
  _ = me.press("\r")
  while not me.position().season.is_over() {
    key = if me.app.playback is not none {
      " "
    } else if me.position().heat.awaits_player() {
      "1"
    } else {
      "\r"
    }

    expect squeezed(me.press(key)).ends_with("q quit not saved")
  }

  expect squeezed(me.press("?")).ends_with("q quit not saved")
  me.session.resize((30, 4))
  expect me.look().contains("not saved") and squeezed(me.look()).contains("q to quit")

  question = me.press("q")
  expect question.contains("Latest play is not saved") and question.contains("y quit")
  expect not me.session.has_quit()
}

test "r shows the record from the rules or the standings, and Enter, Esc or r goes back there" {
  var me = Player(saved_game(12))
  if each(false, true) {
    race_start = me.press("\r")
    expect not race_start.contains("r record") and me.press("r") == race_start
    _ = me.press(finish_race)
    _ = me.press("\r")
  }

  before = me.look()
  expect before.contains("r record") and me.press("r").contains("It's empty")
  expect me.press(each("\r", "\x1b", "r")) == before
}

test "in practice, r and g do nothing and have no hints" {
  var me = Player(Game.practice(12))
  page = me.look()
  expect not page.contains("r record") and me.press("r") == page

  _ = me.press("\r")
  _ = me.press(finish_race)
  table_shown = me.press("\r")
  expect not table_shown.contains("r record") and me.press("r") == table_shown
  expect me.press("?") == page and me.press("gy") == page and me.position().season.seed == 12
}

test "a full record fits the screen, with its hint" {
  saved = save_format.Saved { record: helpers.twelve_seasons() }
  put_on_disk(saved)
  var me = Player(saved_game(1))
  expect squeezed(me.press("r")).ends_with("103 1st 22 You Enter, Esc or r go back q quit")
}

test "g works only on the rules, and its question takes only y, n or Esc" {
  var me = Player(saved_game(12))
  picking = me.press("\r1 ")
  expect not picking.contains("give up") and me.press("gy") == picking

  page = me.press("?")
  question = me.press("g")
  expect page.contains("g give up") and question.contains("y give up   n keep it")
  expect me.press("\rr?1 ") == question
  expect me.press(each("n", "\x1b")) == page and me.app.game.record.entries.is_empty()
}

test "a small window hides the question of giving up, so that q works and y gives nothing up" {
  var me = Player(saved_game(12), "\r1?g")
  me.session.resize((30, 4))
  expect squeezed(me.press("y")).contains("q to quit") and me.app.game.record.entries.is_empty()
  _ = me.press("q")
  expect me.session.has_quit()
}

test "a season can be given up until its final standings appear, and not after" {
  var me = Player(saved_game(12))
  for _ in 0..4 { _ = me.press(whole_race) }
  _ = me.press("\r{finish_race}")
  has_seen_standings = each(false, true)
  if has_seen_standings { _ = me.press("\r") }

  page = me.press("?gygy")
  expect page.contains("Enter play") and not page.contains("give up")
  expect me.app.game.record.entries.map(entry => entry.finish is not none) == [has_seen_standings]
}

test "whatever I press, what's saved opens again, and has each season that's over once" (
  choices: Choices,
) {
  set_time_limit(120s)
  seeds = [12] + deal_fresh_seeds(choices.size)
  var me = Player(saved_game(12))
  for choice in choices { _ = me.choose(choice) }

  back = saved_game(me.position().season.seed)
  earlier = seeds.find(me.position().season.seed) else panic("that seed wasn't dealt")
  over = earlier + if me.position().season.is_over() { 1 } else { 0 }
  expect back.record.entries.map(entry => entry.seed) == seeds[..over]

  me.app.skip_playback()
  expect me.position().season.is_over() or back.position.heat.race == me.race()
}

fn has_hand(screen: Str, titles: [Str]) -> Bool { titles.all(title => screen.contains(title)) }

test "the hint shows u once I have a pick to take back, beside all of its other keys" {
  var me = Player(Game.practice(12), "\r")
  start = me.look()
  expect hint_of(start) == "1-4 play a card   ←→ look at a card   Enter play it   ? rules   q quit"
  expect me.press("u") == start

  expect hint_of(me.press("4")) == "Space skip ahead   u undo   ? rules   q quit"
  expect hint_of(me.press(" "))
    == "1-4 play a card   ←→ look at a card   Enter play it   u undo   ? rules   q quit"
  expect hint_of(me.press(finish_race)) == "Enter see the standings   u undo   ? rules   q quit"
}

test "u brings back the screen where I picked, and the rivals keep the cards that they put down" {
  var me = Player(Game.practice(12), "\r4 ")
  before = me.look()
  back = me.press("4 u")
  expect back == before and back.contains("round 2") and back.contains("┏━ 4 ▌ Dam")
  expect line_of("You", back).contains("■■■■■· crisp   reach 6, pool 39     ▌ Dam")
  expect squeezed(line_of("Mina", back)).ends_with("Puff sails 4")
  expect back.contains("1824 ran in = 744 in the gutter + 356 drained + 724 out the end")

  next = me.press("1 ")
  expect line_of("Mina", next).contains("Left") and line_of("Otto", next).contains("Hop")
  expect line_of("Priya", next).contains("Left") and line_of("You", next).contains("surges 6!")
  expect has_hand(next, ["1 ∩ Hop", "2 ↘ Right", "3 → Straight", "4 ▌ Dam"])
  expect next.contains("2112 ran in = 740 in the gutter + 456 drained + 916 out the end")
}

test "u during the playback ends it, and I draw the same card when I pick again" {
  var me = Player(Game.practice(12), "\r")
  start = me.look()
  _ = me.press("1")
  expect me.wait(each(0, 12, 30)).contains("Space skip ahead")

  back = me.press("u")
  expect back == start and me.wait(100) == start and back.contains("round 1")
  expect has_hand(back, ["1 ↘ Right", "2 ↘ Right", "3 → Straight", "4 ▌ Dam"])
  expect ["You", "Mina", "Otto", "Priya"].all(name => line_of(name, back).words().count() == 6)
  expect back.contains("1536 ran in = 744 in the gutter + 260 drained + 532 out the end")
  expect me.press("1 ").contains("1 ∩ Hop")
}

test "u goes back as far as round 1, where q doesn't ask" {
  var me = Player(Game.practice(12), "\r" + with_skips("442uuuuu"))
  back = me.look()
  expect back.contains("round 1") and back.contains("┏━ 4 ▌ Dam") and not back.contains("u undo")
  expect line_of("You", back).contains("■■■■■■")
  _ = me.press("q")
  expect me.session.has_quit()
}

test "u takes back the pick that crossed the line, and the round that the rivals raced after it" {
  var me = Player(Game.practice(12), "\r" + with_skips("1111112221141411"))
  expect me.look().contains("You cross the line 1st!") and me.look().contains("round 17")

  back = me.press("u")
  expect back.contains("round 16") and me.race().finishers.is_empty()
  expect line_of("You", back).contains("reach 5")
  expect back.contains("5856 ran in = 945 in the gutter + 1605 drained + 3306 out the end")
  expect me.press("1 \r").contains("for 6 points") and me.position().season.points(player) == 6
}

test "u works at the end of a race, but not on its standings or at the start of the next" {
  var me = Player(Game.practice(12), "\r" + "1 ".repeat(16))
  expect me.look().contains("The others are home, and you come 4th.")
  expect me.press("u").contains("round 16") and me.race().finishers.is_empty()

  table_shown = me.press("1 \r")
  expect not table_shown.contains("u undo") and me.press("u") == table_shown
  expect race.seats.map(seat => me.position().season.points(seat)) == [1, 4, 2, 6]

  start = me.press("\r")
  expect start.contains("race 2 of 5 · round 1") and not start.contains("u undo")
  expect me.press("u") == start
}

test "u does nothing on the rules, under a question or in a small window, and has no hint there" {
  var me = Player(Game.practice(12), "\r4 ")
  before = me.look()
  page = me.press("?")
  expect not page.contains("u undo") and me.press("u") == page and me.press("\r") == before

  question = me.press("q")
  expect not question.contains("u undo") and me.press("u") == question and me.press("n") == before

  me.session.resize((79, 24))
  expect not me.press("u").contains("u undo")
  me.session.resize((80, 24))
  expect me.look() == before and before.contains("round 2")
}

test "a season with a Dam taken back in every round ends as if I had only played card 1" {
  set_time_limit(120s)
  var me = Player(Game.practice(12), "\r"), steady = Player(Game.practice(12), "\r")
  while not me.position().season.is_over() {
    if me.position().heat.awaits_player() {
      expect me.press("4 u1 ") == steady.press("1 ")
    } else {
      expect me.press("\r") == steady.press("\r")
    }
  }

  expect race.seats.map(seat => me.position().season.points(seat)) == [5, 24, 18, 18]
}

test "in a saved season, u does nothing on any screen and has no hint, even if saves fail" {
  var me = Player(saved_game(12))
  if each(false, true) { fill_disk() }
  for key in "r\r\r4 ?gn\r{"1 ".repeat(20)}\r".chars {
    screen = me.press("{key}")
    expect not screen.contains("u undo") and me.press("u") == screen
  }

  expect me.position().stage is :standings
}

// The model is a list of the picks that I kept, which a second game plays with no u at all.
test "whatever I press, the race is that of the picks that I kept" (seed: Int, choices: Choices) {
  set_time_limit(120s)
  var me = Player(Game.practice(seed), "\r"), kept = List<Slot>()
  for choice in choices {
    key = ["u", "1 ", "2 ", "3 ", "4 ", "1", "4", " "][choice % 8]
    if key == "u" {
      _ = kept.pop()
    } else if key.trim().to_int() is some(number) {
      if me.app.playback is none and me.position().heat.awaits_player() { kept.push(number - 1) }
    }

    _ = me.press(key)
  }

  var steady = App(Game.practice(seed))
  for slot in kept { steady.play(slot) }
  steady.skip_playback()
  me.app.skip_playback()
  expect me.race() == steady.game.position.heat.race
    and me.position().last_turns == steady.game.position.last_turns
  expect me.position().heat.hand.cards == steady.game.position.heat.hand.cards
}

test "as teatime nears, the word practice leaves room for all of the heading and the hint" {
  var me = Player(Game.practice(256), "{whole_race}\r")
  _ = me.press(with_skips("312124142141112132112412231344"))

  screen = me.look()
  expect screen.contains("Hawthorn Grove · race 2 of 5 · round 31 of 40, and then it's teatime")
  expect hint_of(screen)
    == "1-4 play a card   ←→ look at a card   Enter play it   u undo   ? rules   q quit"
  expect screen.contains("practice")

  // There would be room on the street with the longest name too.
  names =
    List.filled_by(500, seed => helpers.generated_street(seed, street.Kind.all[seed % 5]).name)
  longest = names.max_by(name => name.size) else panic("there are 500")
  expect screen.lines()[0].trim().replace("Hawthorn Grove", longest).char_count() <= min_columns
}

test "whatever I press, the screen says practice just when it is" (
  is_saved: Bool,
  trouble: Trouble?,
  races_run: race.Seat,
  choices: Choices,
) {
  set_time_limit(120s)
  var me = if is_saved { Player(saved_game(12)) } else { Player(Game.practice(12, trouble)) }

  _ = me.press(whole_race.repeat(races_run))
  for choice in choices {
    expect me.look().contains("practice") == not is_saved
    _ = me.choose(choice)
  }
}

test "practice shows its seed on all of its standings, and goes on to the next seed" {
  var me = Player(Game.practice(12, each(none, some(Trouble.in_use))))
  for _ in 0..5 { expect me.press(whole_race).contains("--seed 12") }
  expect race.seats.map(seat => me.position().season.points(seat)) == [5, 24, 18, 18]
  expect me.press(whole_race).contains("--seed 13")
}

type FewChoices = List<u8> where it.size <= 30

test "whatever I press, each saved season has a fresh seed, which shows only once it's over" (
  races_run: race.Seat,
  choices: FewChoices,
) {
  set_time_limit(120s)
  seeds = [831_374] + deal_fresh_seeds(choices.size)
  var me = Player(saved_game(seeds[0]))
  _ = me.press(whole_race.repeat(races_run + 1))
  for choice in choices {
    screen = me.press(["\r", "1", " ", "?", "r", "g", "?gy", "{finish_race}\r"][choice % 8])
    over = me.app.game.record.entries.size
    expect me.position().season.seed
      == seeds[if me.position().season.is_over() { over - 1 } else { over }]
    expect seeds[over..].all(seed => not screen.contains("{seed}"))
  }
}

test "at teatime, the boats that are left rank as they lie, and u brings back the last round" {
  var me = Player(Game.practice(256), "{whole_race}\r")
  _ = me.press(with_skips("3121241421411121321124122313444444444444"))

  teatime = me.look()
  expect teatime.contains("Teatime! Your boat lies 4th.")
  expect ["Mina", "Priya", "Otto"].map(name => line_of(name, teatime).contains("finished"))
    == [true, true, false]

  back = me.press("u")
  expect back.contains("round 40 of 40") and back.contains("┏━ 4 ▌ Dam")
  expect me.press("4 ") == teatime

  _ = me.press("\r")
  expect me.position().season.standings() == [1, 3, 2, 0]
  expect race.seats.map(seat => me.position().season.points(seat)) == [2, 12, 4, 8]
}

test "the page of rules holds the playback up, and so does a small window" {
  var me = Player(Game.practice(12), "\r4")
  if each(true, false) {
    _ = me.press("?")
    _ = me.wait(100)
    _ = me.press("\r")
  } else {
    me.session.resize((60, 20))
    _ = me.wait(100)
    me.session.resize((80, 24))
  }

  expect me.look().contains("round 1") and me.look().contains("Space skip ahead")
  expect line_of("You", me.watch()).contains("reach 6, pool 39")
}

test "the playback runs on under q's question" {
  var me = Player(Game.practice(12))
  expect me.press("\r4q").contains("Go indoors?")
  _ = me.wait(100)
  picking = me.press("n")
  expect picking.contains("round 2") and picking.contains("Enter play it")
}

test "a window of 192 columns shows the finishing line from the start, halfway down" {
  var me = Player(Game.practice(12))
  me.session.resize((192, 50))
  wide = me.press("\r")
  expect wide.contains("▀▄▀") and wide.lines()[13].contains("race 1 of 5 · round 1")

  me.session.resize((191, 50))
  expect not me.look().contains("▀▄▀")
}

test "q can ask over the question of giving up, which is back once I answer n" {
  var me = Player(saved_game(12))
  fill_disk()
  _ = me.press("\r1")
  question = me.press("?g")
  me.session.resize((60, 20))
  _ = me.press("q")
  me.session.resize((80, 24))
  expect me.look().contains("Go indoors?") and me.press("n") == question
}
