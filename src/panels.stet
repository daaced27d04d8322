// Draws what goes below the gutter: the count of the water, a line for each boat, and the hand.
import extra/tui { Frame, Style }
import ./board { Scene }
import ./boat { Boat, new_paper }
import ./cards { Card, Slot }
import ./drawing { bold, color_of, dim, text_color_of }
import ./gutter { Gutter }
import ./heat { Heat, name_of, player }
import ./race { Seat, Turn }
import ./sailing { Move }

pub fn draw_water_count(edit frame: Frame, gutter: Gutter) {
  text = "Water: {gutter.arrived} ran in = {gutter.total()} in the gutter"
    + " + {gutter.drained} drained + {gutter.left_the_end} out the end"
  frame.put(1, 0, text, dim)
}

// Such a boat holds no water back, so nothing should promise it a pool.
fn ends_as_pulp(move: Move) -> Bool { move.after.condition() is :pulp }

pub fn describe(move: Move) -> Text {
  cells = move.distance()
  match move.outcome {
    :sailed => "sails {cells}"
    :surged => "surges {cells}!"
    :becalmed => "has no water"
    :ran_dry => "{cells}, runs dry"
    :bumped if cells == 0 => "stuck at a boat"
    :dammed if cells == 0 => "runs aground"
    :bumped => "{cells}, hits a boat"
    :hit_drain => "{cells}, into a drain"
    :hit_leaves if ends_as_pulp(move) => "{cells}, into leaves"
    :hit_leaves => "{cells}, dams leaves"
    :dammed => "{cells}, runs aground"
    :held if ends_as_pulp(move) => "stays aground"
    :held => "holds the pool"
    :finished => "finishes!"
  }
}

fn water_note(boat: Boat, gutter: Gutter) -> Text {
  match boat.footing {
    :finished => "finished"
    :aground => "reach {boat.reach(gutter)}, pool {boat.pool(gutter)}"
    :afloat => "reach {boat.reach(gutter)}"
  }
}

// A line for each seat in `order`. Everyone's card in `turns` is shown, but only the first
// `moves_made` of them say what came of it.
pub fn draw_boats(edit frame: Frame, scene: Scene, order: [Seat], turns: [Turn], moves_made: Int) {
  for row, seat in order {
    boat = scene.boats[seat]
    paper = "■".repeat(boat.paper) + "·".repeat(new_paper - boat.paper)
    frame.put(1, row, "{row + 1}", dim)
    frame.put(3, row, name_of(seat), Style { color: text_color_of(seat), bold: true })
    frame.put(10, row, "{paper} {boat.condition().name}", Style {})
    frame.put(25, row, water_note(boat, scene.gutter), Style { bold: seat == player })

    if turns.find_where(turn => turn.seat == seat) is some(position) {
      move = turns[position].move
      frame.put(46, row, face(move.card), Style { color: text_color_of(seat) })
      if position < moves_made { frame.put(59, row, describe(move), Style {}) }
    }
  }
}

table face(card: Card) -> Str {
  :straight => "→ Straight"
  :left     => "↗ Left"
  :right    => "↘ Right"
  :puff     => "» Puff"
  :hop      => "∩ Hop"
  :dam      => "▌ Dam"
}

table purpose(card: Card) -> Str {
  :straight => "keep your lane"
  :left     => "one lane up"
  :right    => "one lane down"
  :puff     => "one cell more"
  :hop      => "clear any snag"
  :dam      => "build a pool"
}

const card_width = 20
pub const hand_height = 6

// This takes the place of the hand once the player's race is run.
pub fn draw_banner(edit frame: Frame, text: Str) {
  style = Style { color: :numbered(16), background: color_of(player), bold: true }
  frame.put((frame.columns - text.char_count()) / 2 - 2, 2, "  {text}  ", style)
}

// Each card says what it would do if everyone else went straight.
pub fn draw_hand(edit frame: Frame, heat: Heat, selected: Slot) {
  for slot, card in heat.hand.cards {
    (next, move) = heat.race.forecast(player, card)
    soak = move.before.paper - move.after.paper
    outlook = if move.after.is_racing() { "next reach {move.after.reach(next.gutter)}" } else { "" }
    aim = if card is :dam and ends_as_pulp(move) { "too wet to dam" } else { purpose(card) }
    lines = [
      (copy aim, dim),
      (describe(move), bold),
      (outlook, Style {}),
      (if soak > 0 { "soaks {soak} paper" } else { "" }, Style { color: :red }),
    ]
    draw_card(edit frame, slot * card_width, "{slot + 1} {face(card)}", lines, slot == selected)
  }
}

fn draw_card(edit frame: Frame, left: Int, title: Str, lines: [(Text, Style)], is_selected: Bool) {
  edge = if is_selected { Style { color: text_color_of(player), bold: true } } else { dim }
  (top, side, bottom) = if is_selected {
    ("┏━━━━━━━━━━━━━━━━━━┓", "┃", "┗━━━━━━━━━━━━━━━━━━┛")
  } else {
    ("╭──────────────────╮", "│", "╰──────────────────╯")
  }

  frame.put(left, 0, top, edge)
  frame.put(left + 2, 0, " {title} ", Style { ..edge, dim: false, bold: true })
  for at, (text, style) in lines {
    frame.put(left, at + 1, side, edge)
    frame.put(left + 2, at + 1, text, style)
    frame.put(left + card_width - 1, at + 1, side, edge)
  }

  frame.put(left, hand_height - 1, bottom, edge)
}
