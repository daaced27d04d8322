// Draws the record: the totals over all seasons, and a line for each of the latest.
import extra/tui { Frame, Style }
import ./drawing { bold, dim, ordinal, put_centered, text_color_of }
import ./heat { name_of }
import ./record { Entry, Record }

const seasons_listed = 10
const table_row = 7
pub const height = table_row + seasons_listed + 1

const seed_column = 21
const place_column = 33
const points_column = 43
const winner_column = 53

pub fn draw(edit frame: Frame, record: Record) {
  put_centered(edit frame, 1, "Your record", bold)
  if record.entries.is_empty() {
    put_centered(edit frame, 3, "It's empty, since you haven't finished a season yet.", Style {})
    return
  }

  best = if record.most_points() is some(points) { "most points {points}" } else { "none finished" }
  totals = "{record.entries.size} played · {record.wins()} won · {best}"
  put_centered(edit frame, 3, totals, Style {})

  (current, longest) = record.runs()
  put_centered(
    edit frame,
    4,
    "Wins in a row: current run {current} · longest run {longest}",
    Style {},
  )

  frame.put(seed_column, table_row - 1, "Seed", dim)
  frame.put(place_column, table_row - 1, "Place", dim)
  frame.put(points_column, table_row - 1, "Points", dim)
  frame.put(winner_column, table_row - 1, "Winner", dim)
  for age, entry in record.entries.last_items(seasons_listed).reversed() {
    draw_entry(edit frame, table_row + age, entry)
  }
}

fn draw_entry(edit frame: Frame, row: Int, entry: Entry) {
  frame.put(seed_column, row, "{entry.seed}", Style {})
  finish = entry.finish else return frame.put(place_column, row, "gave up", dim)

  frame.put(place_column, row, ordinal(finish.place), Style { bold: entry.is_win() })
  frame.put(points_column, row, "{finish.points}".pad_start(2), Style {})
  frame.put(winner_column, row, name_of(finish.winner), Style {
    color: text_color_of(finish.winner),
    bold: true,
  })
}
