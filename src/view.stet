// Which page is drawn, the hint below it, and what each key does.
import extra/term_ui as ui
import extra/tui { Style }
import ./app { App }
import ./cards { Slot, hand_size }
import ./drawing { centered, dim, min_columns, min_rows, practice_style }
import ./playback
import ./position { Position }
import ./race_page
import ./record_page
import ./rules_page
import ./standings_page
import ./store { Trouble }

// This runs again after every key or timer, so the state changes only inside a handler.
pub fn show(edit app: App) {
  ui.with_size((columns, rows) => {
    if columns < min_columns or rows < min_rows {
      ui.text("Please make this window at least {min_columns} by {min_rows}, or press q to quit.")
      save_warning(app)
    } else {
      ui.column(height: :fill, padding: (0, (rows - min_rows) / 2), () => current_screen(edit app))
    }
  })

  if ui.is_pressed(:char('q')) {
    app.catch_up()
    if app.game.has_unsaved_play() { app.ask_to_quit() } else { ui.quit() }
  }

  if app.is_asking_to_quit { quit_dialog(edit app) }
}

fn current_screen(edit app: App) {
  match app.page {
    :season => season_screen(edit app)
    :rules | :give_up_question => rules_screen(edit app)
    :record_from_rules | :record_from_standings => record_screen(edit app)
  }
}

fn season_screen(edit app: App) {
  match app.game.position.stage {
    :racing => race_screen(edit app)
    :standings => standings_screen(edit app)
  }

  if ui.is_pressed(:char('?')) { app.show_rules() }
}

fn rules_screen(edit app: App) {
  centered(rules_page.height, (edit frame) => rules_page.draw(edit frame))
  notice = if app.game.mode is :practice(trouble) { practice_notice(trouble) } else { "" }
  ui.label(notice, style: practice_style, align: :center)

  has_season = app.game.has_saved_season()
  enter = if has_season { "carry on: {whereabouts(app.game.position)}" } else { "play" }
  give_up = if has_season { "   g give up" } else { "" }
  bottom_row(app, "Enter {enter}{record_hint(app)}{give_up}   q quit")
  listen_for_record(edit app)
  if has_season and ui.is_pressed(:char('g')) { app.ask_to_give_up() }
  if ui.is_pressed(:enter) or ui.is_pressed(:escape) or ui.is_pressed(:char('?')) { app.go_back() }

  if app.page is :give_up_question { give_up_dialog(edit app) }
}

table practice_notice(trouble: Trouble?) -> Str {
  none                   => "This is practice, so nothing is saved."
  some(:unusable_folder) => "The game can't use the folder that it saves in, so this is practice."
  some(:damaged)         => "What's saved is damaged, and has been left as it was, so this is practice."
  some(:in_use)          => "Another game is running, so this is practice."
}

// Where the season stands once any playback is over.
fn whereabouts(position: Position) -> Text {
  races_run = position.season.results.size
  if position.stage is :standings {
    "race {races_run}, the standings"
  } else if position.heat.awaits_player() {
    "race {races_run + 1}, round {position.heat.race.rounds_played + 1}"
  } else {
    "race {races_run + 1}, the finish"
  }
}

fn record_hint(app: App) -> Str {
  if app.game.is_practice() { "" } else { "   r record" }
}

fn listen_for_record(edit app: App) {
  if not app.game.is_practice() and ui.is_pressed(:char('r')) { app.show_record() }
}

fn record_screen(edit app: App) {
  centered(record_page.height, (edit frame) => record_page.draw(edit frame, app.game.record))
  bottom_row(app, "Enter, Esc or r go back   q quit")
  if ui.is_pressed(:enter) or ui.is_pressed(:escape) or ui.is_pressed(:char('r')) { app.go_back() }
}

fn give_up_dialog(edit app: App) {
  ui.dialog("give up", "Give up this season?", () => {
    ui.label("It will go in your record as given up")
    hint("y give up   n keep it")
    if ui.is_pressed(:char('y')) { app.give_up() }
    if ui.is_pressed(:char('n')) or ui.is_pressed(:escape) { app.go_back() }
  })
}

fn quit_dialog(edit app: App) {
  ui.dialog("quit", "Go indoors?", () => {
    // A window of 30 by 4 leaves two rows of 26 columns, so this mustn't wrap onto the keys' row.
    ui.label(
      if app.game.is_practice() { "This season won't be saved" } else { "Latest play is not saved" }
    )
    hint("y quit   n keep racing")
    if ui.is_pressed(:char('y')) {
      app.catch_up()
      ui.quit()
    }

    if ui.is_pressed(:char('n')) or ui.is_pressed(:escape) { app.keep_racing() }
  })
}

fn hint(text: Str) { ui.label(text, style: dim, align: :center) }

// Every screen ends with this. Outside practice, the longest hint just leaves room for the warning.
fn bottom_row(app: App, keys: Str) {
  ui.row(gap: 1, () => {
    ui.column(width: :fill, () => hint(keys))
    save_warning(app)
  })
}

fn save_warning(app: App) {
  if app.game.is_save_behind() {
    ui.label("not saved", style: Style { color: :red, bold: true })
  }
}

fn race_screen(edit app: App) {
  // Only Space skips. A card of mine is played only by Enter or a number, with no playback running.
  claim before App.skip_playback(_) { ui.is_pressed(:char(' ')) returned true }
  claim before App.play(state, _) {
    if state.game.position.heat.awaits_player() {
      (old app).playback is none
        and any ui.is_pressed(key) returned true { key is :enter | :char('1'..='4') }
    }
  }

  // Only u takes a pick back.
  claim before App.take_back(_) { ui.is_pressed(:char('u')) returned true }

  race_page.draw(app)
  other_keys = "{take_back_hint(app)}   ? rules   q quit"
  if app.playback is not none {
    bottom_row(app, "Space skip ahead{other_keys}")
    if ui.every("playback", playback.beat) { app.advance_playback() }

    // Space has no other job, so it does no harm if it comes just after the playback has ended.
    if ui.is_pressed(:char(' ')) { app.skip_playback() }
  } else if app.game.position.heat.awaits_player() {
    bottom_row(app, "1-4 play a card   ←→ look at a card   Enter play it{other_keys}")
    pick_card(edit app)
  } else {
    bottom_row(app, "Enter see the standings{other_keys}")
    if ui.is_pressed(:enter) { app.go_on() }
  }

  if app.game.can_take_back() and ui.is_pressed(:char('u')) { app.take_back() }
}

// A question takes all the keys, but the hint can still be seen behind it.
fn take_back_hint(app: App) -> Str {
  if app.game.can_take_back() and not app.is_asking_to_quit { "   u undo" } else { "" }
}

fn standings_screen(edit app: App) {
  season = app.game.position.season
  street_name = app.game.position.heat.race.street.name
  centered(standings_page.height, (edit frame) => {
    standings_page.draw(edit frame, season, street_name, app.game.is_practice())
  })

  next = if season.is_over() { "a new season" } else { "the next race" }
  bottom_row(app, "Enter {next}{record_hint(app)}   ? rules   q quit")
  listen_for_record(edit app)
  if ui.is_pressed(:enter) { app.go_on() }
}

const slot_keys: [Char; hand_size] = ['1', '2', '3', '4']

fn pressed_slot() -> Slot? {
  for slot, key in slot_keys {
    if ui.is_pressed(:char(key)) { return slot }
  }

  none
}

fn pick_card(edit app: App) {
  if ui.is_pressed(:left) { app.move_selection(-1) }
  if ui.is_pressed(:right) { app.move_selection(1) }
  if ui.is_pressed(:enter) { app.play(app.selected) }
  if pressed_slot() is some(slot) { app.play(slot) }
}
