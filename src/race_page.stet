// Draws a race: its heading, the board, and the panels below that.
import extra/term_ui as ui
import extra/tui { Run }
import ./app { App }
import ./board { Scene }
import ./drawing { bold, centered, ordinal, practice_style }
import ./heat { player }
import ./panels
import ./position { Position }
import ./race { Race, max_rounds, seat_count }
import ./season { race_count }

pub fn draw(app: App) {
  position = app.game.position
  race = position.heat.race
  (scene, moves_made) = app.playback?.now() else (Scene.of(race), position.last_turns.size)
  order = if app.playback is some(replay) { copy replay.order } else { race.placings() }
  is_picking = app.playback is none and position.heat.awaits_player()
  marked_card = position.heat.hand.cards[app.selected]
  plan = if is_picking { race.forecast(player, marked_card).1 } else { none }

  // The longest heading leaves just enough room for this.
  mark = if app.game.is_practice() { " · practice" } else { "" }
  ui.styled_text(
    [
      Run { text: heading(position, app.playback is not none), style: bold },
      Run { text: mark, style: practice_style },
    ],
    wraps: false,
    align: :center,
  )
  ui.canvas(
    height: :fixed(board.height),
    (edit frame) => board.draw(edit frame, race.street, scene, plan),
  )
  centered(1, (edit frame) => panels.draw_water_count(edit frame, scene.gutter))
  centered(seat_count, (edit frame) => {
    panels.draw_boats(edit frame, scene, order, position.last_turns, moves_made)
  })

  centered(panels.hand_height, (edit frame) => {
    if is_picking {
      panels.draw_hand(edit frame, position.heat, app.selected)
    } else if not scene.boats[player].is_racing() or (race.is_over() and app.playback is none) {
      panels.draw_banner(edit frame, result_of(race))
    }
  })
}

fn result_of(race: Race) -> Text {
  place = ordinal(race.placings().find(player) else panic("everyone has a place"))
  if not race.boats[player].is_racing() {
    "You cross the line {place}!"
  } else if race.rounds_played == max_rounds {
    "Teatime! Your boat lies {place}."
  } else {
    "The others are home, and you come {place}."
  }
}

fn heading(position: Position, is_playing_back: Bool) -> Text {
  race = position.heat.race
  round = race.rounds_played + if race.is_over() or is_playing_back { 0 } else { 1 }
  teatime = if round > max_rounds - 10 { " of {max_rounds}, and then it's teatime" } else { "" }
  number = position.season.results.size + 1
  "{race.street.name} · race {number} of {race_count} · round {round}{teatime}"
}
