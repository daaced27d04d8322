// Going on from a race to its standings, and through a season.
import /src/app { App }
import /src/drawing { ordinal }
import /src/game { Game }
import /src/heat { player }
import /src/helpers { finish_race, line_of, whole_race, with_skips }
import /src/race { seats }
import ./players { Player, step }

test "Space does nothing on the rules, at the end of a race or on the standings, and Enter goes on" {
  var me = Player(Game.practice(12))
  page = me.look()
  expect page.contains("P A P E R") and me.press(" ") == page
  expect me.press("\r").contains("race 1 of 5 · round 1")

  banner = me.press(finish_race)
  expect banner.contains("Enter see the standings") and me.press(" ") == banner

  table_shown = me.press("\r")
  expect table_shown.contains("Enter the next race") and me.press(" ") == table_shown
  expect me.press("\r").contains("race 2 of 5 · round 1")
}

test "five races make a season, and then a new one begins" {
  var me = Player(Game.practice(1), "\r")
  for number in 1..=5 {
    expect me.look().contains("race {number} of 5 · round 1")
    expect me.race() == me.position().season.next_heat().race
    banner = me.press(finish_race)
    expect banner.contains("see the standings")

    placings = me.race().placings()
    place = placings.find(player) else panic("I have no place")
    expect banner.contains(
      if me.race().finishers.has(player) {
        "You cross the line {ordinal(place)}!"
      } else {
        "The others are home, and you come 4th."
      }
    )

    table_shown = me.press("\r")
    expect me.position().season.results.size == number
      and me.position().season.results.last() == placings
    expect table_shown.contains("You came {ordinal(place)} on {me.race().street.name}")
    expect table_shown.contains("★") == (number == 5)
    _ = me.press("\r")
  }

  expect me.look().contains("race 1 of 5") and me.position().season.seed == 2
}

test "at teatime, the boats that are left rank as they lie, and u brings back the last round" {
  var me = Player(Game.practice(256), "{whole_race}\r")
  _ = me.press(with_skips("3121241421411121321124122313444444444444"))

  teatime = me.look()
  expect teatime.contains("Teatime! Your boat lies 4th.")
  expect ["Mina", "Priya", "Otto"].map(name => line_of(name, teatime).contains("finished"))
    == [true, true, false]

  back = me.press("u")
  expect back.contains("round 40 of 40") and back.contains("┏━ 4 ▌ Dam")
  expect me.press("4 ") == teatime

  _ = me.press("\r")
  expect me.position().season.standings() == [1, 3, 2, 0]
  expect seats.map(seat => me.position().season.points(seat)) == [2, 12, 4, 8]
}

test "a season is under way from my first pick until its final standings" {
  var app = App(Game.practice(12))
  expect app.game.to_saved().progress is none
  step(edit app, 0)
  while not app.game.position.season.is_over() {
    expect app.game.to_saved().progress is not none
    step(edit app, 0)
  }

  expect app.game.to_saved().progress is none
  app.go_on()
  expect app.game.to_saved().progress is none
}
