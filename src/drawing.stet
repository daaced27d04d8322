// The styles, colors and bits of layout that the pages share.
import extra/term_ui as ui
import extra/tui { Color, Frame, Style }
import ./race { Seat }

// Every page fits a window of this size.
pub const min_columns = 80
pub const min_rows = 24

pub const bold = Style { bold: true }
pub const dim = Style { dim: true }
pub const practice_style = Style { color: :yellow, bold: true }

pub table color_of(seat: Seat) -> Color {
  0 => :numbered(226)
  1 => :numbered(213)
  2 => :numbered(120)
  3 => :numbered(209)
}

// For text on the terminal's own background, which may be light or dark.
pub table text_color_of(seat: Seat) -> Color {
  0 => :yellow
  1 => :magenta
  2 => :green
  3 => :red
}

pub table ordinal(place: Seat) -> Str {
  0 => "1st"
  1 => "2nd"
  2 => "3rd"
  3 => "4th"
}

pub fn put_centered(edit frame: Frame, row: Int, text: Str, style: Style) {
  frame.put((frame.columns - text.char_count()) / 2, row, text, style)
}

// Draws on 80 columns in the middle of the screen.
pub fn centered(rows: Size, draw: fn(edit Frame)) {
  ui.canvas(height: :fixed(rows), (edit frame) => {
    var inner = Frame.new((min_columns, rows))
    draw(edit inner)
    frame.put_frame(max(frame.columns - min_columns, 0) / 2, 0, inner)
  })
}
