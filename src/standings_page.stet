// Draws the season's table, between races and at the end.
import extra/tui { Frame, Style }
import ./drawing { bold, dim, ordinal, practice_style, put_centered, text_color_of }
import ./heat { name_of, player, rival_in }
import ./race { Seat }
import ./season { Season, place_of, points_for_place, race_count }

pub const height = 18

const table_row = 6
const results_column = 16
const result_width = 8
const points_column = results_column + race_count * result_width + 1

// `street_name` is where the latest race was.
pub fn draw(edit frame: Frame, season: Season, street_name: Str, is_practice: Bool) {
  if is_practice { put_centered(edit frame, 0, "practice", practice_style) }

  latest = season.results.last() else panic("the standings are shown only after a race")
  place = place_of(player, latest)
  points = points_for_place[place].with_noun("point", "points")
  put_centered(edit frame, 1, "You came {ordinal(place)} on {street_name}, for {points}.", bold)
  put_centered(edit frame, 3, summary(season), Style {
    color: text_color_of(season.standings()[0]),
    bold: true,
  })

  for number in 0..race_count {
    frame.put(results_column + number * result_width, table_row - 1, "Race {number + 1}", dim)
  }

  frame.put(points_column, table_row - 1, "Points", dim)
  for rank, seat in season.standings() { draw_row(edit frame, season, seat, rank) }

  // Practice on a saved season's seed would give away the rivals' cards in the races that are left.
  if is_practice or season.is_over() {
    put_centered(edit frame, height - 2, "These are the streets of --seed {season.seed}", dim)
  }
}

fn draw_row(edit frame: Frame, season: Season, seat: Seat, rank: Int) {
  row = table_row + 2 * rank
  own = Style { color: text_color_of(seat), bold: true }
  frame.put(5, row, "{rank + 1}", dim)
  frame.put(7, row, name_of(seat), own)
  if rival_in(seat) is some(rival) { frame.put(7, row + 1, rival.habit, dim) }

  for number, placings in season.results {
    place = place_of(seat, placings)
    frame.put(
      results_column + number * result_width + 1,
      row,
      ordinal(place),
      if place == 0 { own } else { Style {} },
    )
  }

  points = season.points(seat)
  frame.put(points_column, row, "{points}".pad_start(2), bold)
  frame.put(points_column + 3, row, "█".repeat(points / 2) + "▌".repeat(points % 2), own)
}

fn summary(season: Season) -> Text {
  [leader, second, ..] = season.standings() else panic("a season has four children")
  verb = if season.is_over() { "win" } else { "lead" }
  who = if leader == player { "You {verb}" } else { "{name_of(leader)} {verb}s" }
  margin = season.points(leader) - season.points(second)
  how = if margin == 0 { "on this last race" } else { "by {margin.with_noun("point", "points")}" }
  if season.is_over() { "★ {who} the season {how}! ★" } else { "{who} the season {how}." }
}
