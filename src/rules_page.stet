// Draws the page of rules, which is also the title screen.
import extra/tui { Frame, Style }
import ./boat { Condition, units_per_cell }
import ./drawing { text_color_of }
import ./flow
import ./heat { player }
import ./season { points_for_place, race_count }

pub const height = 22

const title = """
           ▲
    ~ ≈≈≈ ▜█▛ ~    P A P E R   B O A T S   and   L E A F   D A M S    ♣♠♣ ~
  """

fn paper_limits() -> Text {
  Condition.all
    .map(paper => "{paper.name} {paper.top_speed}/{paper.capacity / units_per_cell}")
    .join(", ")
}

fn sections() -> List<(Text, Text)> {
  points = points_for_place.map(worth => "{worth}").join(", ")
  [
    (
      "A round",
      """
        Everyone picks a card in secret. The boats move, leader first, and
        then the water runs {flow.ticks_per_round} cells. A card's forecast supposes that the
        others all go straight, and they often won't.
        """,
    ),
    (
      "Sailing",
      """
        The numbers are depths. Your reach is one cell for each unit under
        you. A boat, a drain ╫╫╫ or a dry cell stops you short.
        """,
    ),
    (
      "Damming",
      """
        Play the Dam to run aground. The water pools behind you, and the
        boats ahead go short. Dam again to hold it, or play any other card
        to surge over everything, a cell for each {units_per_cell} units in the pool.
        Leaves ♣♠♣ strand you too, and pool the lanes beside you as well.
        """,
    ),
    (
      "Paper",
      """
        A round aground soaks 1 paper, or 2 in leaves, and wet paper is
        weak. These are the best that it can sail/surge:
        {paper_limits()}
        """,
    ),
    ("A season", "{race_count} streets, with a new boat for each. The places score {points}."),
  ]
}

pub fn draw(edit frame: Frame) {
  accent = Style { color: text_color_of(player), bold: true }
  for row, line in title.lines() { frame.put(0, row + 1, line, accent) }

  var row = 4
  for (heading, text) in sections() {
    frame.put(1, row, heading, Style { color: :cyan, bold: true })
    for line in text.lines() {
      frame.put(11, row, line, Style {})
      row += 1
    }

    row += 1
  }
}
