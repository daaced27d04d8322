// Draws the gutter from above, with the water running from left to right.
import extra/tui { Frame, Style }
import ./boat { Boat }
import ./drawing { color_of, dim }
import ./flow
import ./gutter { Gutter }
import ./heat { name_of, player }
import ./race { Race, Seat, seat_count }
import ./sailing { Move }
import ./street { Along, Spot, Street, finish, lane_count, length }

// The parts of a race that move. `ticks` counts the water's steps, so that its ripples drift.
pub data Scene { gutter: Gutter, boats: [Boat; seat_count], ticks: Int }

pub fn Scene.of(race: Race) -> Scene {
  Scene { gutter: race.gutter, boats: race.boats, ticks: race.rounds_played * flow.ticks_per_round }
}

const cell_width = 3
const cell_height = 2
const cells_shown_behind = 8

// The whole street in miniature, the pavement, the lanes and the road.
const overview_row = 0
const pavement_row = 1
const first_lane_row = 2
const road_row = first_lane_row + lane_count * cell_height
pub const height = road_row + 1

// The color of the water, and of the number that's written on it.
table water_colors(depth: Size) -> (u8, u8) {
  0     => (137, 94)
  1     => (102, 251)
  2     => (66, 152)
  3     => (24, 74)
  4     => (25, 111)
  5     => (26, 117)
  6..=9 => (32, 159)
  else  => (45, 17)
}

fn ink(color: u8, background: u8) -> Style {
  Style { color: :numbered(color), background: :numbered(background) }
}

// The stretch of the street that's on the screen, which follows the player's boat.
data Window { first: Int, size: Int, margin: Int }

fn Window.new(columns: Int, followed: Along) -> Window {
  size = min(columns / cell_width, length)
  Window {
    first: (followed - cells_shown_behind).clamp(0, length - size),
    size,
    margin: (columns - size * cell_width) / 2,
  }
}

fn Window.shows(self, along: Int) -> Bool { @first <= along < @first + @size }

fn Window.column(self, along: Int) -> Int { @margin + (along - @first) * cell_width }

fn row_of(spot: Spot) -> Int { first_lane_row + spot.lane * cell_height }

// `plan` is the move to mark on the water, if the player is thinking about one.
pub fn draw(edit frame: Frame, street: Street, scene: Scene, plan: Move?) {
  window = Window.new(frame.columns, scene.boats[player].spot.along)
  for along in window.first..window.first + window.size {
    draw_banks(edit frame, window, street, along)
    for lane in 0..lane_count {
      draw_cell(edit frame, window, street, scene, Spot { along, lane })
    }
  }

  draw_overview(edit frame, window, scene)
  for seat, boat in reverse scene.boats {
    if boat.is_racing() { draw_boat(edit frame, window, scene, seat) }
  }

  // This goes on top, since a course may end where a rival lies until its own move.
  if plan is some(move) { draw_plan(edit frame, window, scene, move) }
}

fn draw_banks(edit frame: Frame, window: Window, street: Street, along: Along) {
  column = window.column(along)
  to_go = finish - along
  frame.put(column, pavement_row, if along % 3 == 0 { "▏  " } else { "   " }, ink(243, 248))
  frame.put(
    column,
    road_row,
    if to_go % 10 == 0 { "{to_go}".pad_start(2) + " " } else { "   " },
    ink(250, 237),
  )

  if street.ground(Spot { along, lane: 0 }) is :downspout {
    frame.put(column, pavement_row, "▐║▌", ink(25, 248))
  }

  if street.ground(Spot { along, lane: lane_count - 1 }) is :downspout {
    frame.put(column, road_row, "▐║▌", ink(117, 237))
  }
}

fn draw_cell(edit frame: Frame, window: Window, street: Street, scene: Scene, spot: Spot) {
  (column, row) = (window.column(spot.along), row_of(spot))
  if spot.along == finish {
    frame.put(column, row, "▀▄▀", ink(231, 16))
    return frame.put(column, row + 1, "▀▄▀", ink(231, 16))
  }

  depth = scene.gutter.depth(spot)
  (water, number) = water_colors(depth)
  style = ink(number, water)
  frame.put(column, row + 1, "{depth} ".pad_start(cell_width), style)
  match street.ground(spot) {
    :leaves => frame.put(column, row, "♣♠♣", Style { ..ink(214, 94), bold: true })
    :drain => frame.put(column, row, "╫╫╫", ink(248, 16))
    :bare | :downspout => frame.put(column, row, ripple(depth, spot, scene.ticks), style)
  }
}

fn ripple(depth: Size, spot: Spot, ticks: Int) -> Str {
  if depth == 0 { return " . " }
  if depth >= 6 { return "≈≈≈" }
  if (spot.along - ticks + 3 * spot.lane).floor_mod(5) == 0 { "~  " } else { "   " }
}

fn boat_style(seat: Seat, scene: Scene, spot: Spot) -> Style {
  (water, _) = water_colors(scene.gutter.depth(spot))
  Style { color: color_of(seat), background: :numbered(water), bold: true }
}

// The marks go beside each depth, or each boat's initial, so that they hide neither.
fn draw_plan(edit frame: Frame, window: Window, scene: Scene, move: Move) {
  end = move.after.spot
  for along in move.before.spot.along + 1..=end.along {
    if not window.shows(along) { continue }

    spot = Spot { along, lane: end.lane }
    (column, row) = (window.column(along), row_of(spot) + 1)
    style = boat_style(player, scene, spot)
    if spot == end {
      bracket = Style { ..style, background: :numbered(16) }
      has_two_digits = scene.gutter.depth(spot) >= 10
      frame.put(if has_two_digits { column - 1 } else { column }, row, "[", bracket)
      frame.put(column + 2, row, "]", bracket)
    } else {
      frame.put(column + 2, row, "›", style)
    }
  }
}

fn initial_of(seat: Seat) -> Str { name_of(seat).first_bytes(1) }

fn draw_boat(edit frame: Frame, window: Window, scene: Scene, seat: Seat) {
  boat = scene.boats[seat]
  row = row_of(boat.spot)
  label = Style { color: :numbered(16), background: color_of(seat), bold: true }
  if boat.spot.along < window.first {
    return frame.put(window.margin, row, "‹{initial_of(seat)}", label)
  }

  if not window.shows(boat.spot.along) {
    return frame.put(
      window.column(window.first + window.size) - 2,
      row,
      "{initial_of(seat)}›",
      label,
    )
  }

  column = window.column(boat.spot.along)
  style = boat_style(seat, scene, boat.spot)
  frame.put(column, row, if boat.footing is :aground { "▌▲ " } else { " ▲ " }, style)
  frame.put(column, row + 1, "▜ ▛", style)
  frame.put(column + 1, row + 1, initial_of(seat), label)
}

fn draw_overview(edit frame: Frame, window: Window, scene: Scene) {
  left = (frame.columns - length) / 2
  for along in 0..length {
    mark = if along == finish { "▚" } else if window.shows(along) { "━" } else { "┄" }
    frame.put(left + along, overview_row, mark, dim)
  }

  // The player is drawn last, to be on top of anyone who is level.
  for seat, boat in reverse scene.boats {
    style = Style { color: :numbered(16), background: color_of(seat), bold: true }
    frame.put(left + boat.spot.along, overview_row, initial_of(seat), style)
  }
}
