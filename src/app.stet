// The state of the interface: what's showing, which card is marked, and how far the playback has
// got. This knows nothing of the terminal.
import ./cards { Slot, hand_size }
import ./game { Game }
import ./heat { player }
import ./playback { Playback }
import ./position { is_latest_own_pick, opening_of, starts_with }

// What fills the window.
pub type Page =
  | season  // the race, or the standings after it
  | rules
  | give_up_question  // over the page of rules
  | record_from_rules
  | record_from_standings

pub type App {
  pub readonly game: Game,
  pub readonly page: Page = :rules,
  // q's question can be over any page, even the other question.
  pub readonly is_asking_to_quit: Bool = false,
  pub readonly selected: Slot = 0,
  pub readonly playback: Playback? = none,
}

pub fn App.new(take game: Game) -> App { App { game } }

pub fn App.show_rules(edit self) {
  require @page is :season

  @page = :rules
}

pub fn App.show_record(edit self) {
  require @page is :season | :rules and not @game.is_practice()

  @page = if @page is :rules { :record_from_rules } else { :record_from_standings }
}

pub fn App.ask_to_give_up(edit self) {
  require @page is :rules and @game.has_saved_season()

  @page = :give_up_question
}

pub fn App.go_back(edit self) {
  @page = match @page {
    :give_up_question | :record_from_rules => :rules
    :season | :rules | :record_from_standings => :season
  }
}

pub fn App.ask_to_quit(edit self) { @is_asking_to_quit = true }

pub fn App.keep_racing(edit self) { @is_asking_to_quit = false }

// Tries any save that's behind, and finds out whether quitting would lose any play.
pub fn App.catch_up(edit self) { @game.catch_up() }

// Closes the question. The next season is then ready behind the page of rules.
pub fn App.give_up(edit self) {
  require @page is :give_up_question

  claim Game.give_up.calls.size == 1

  @game.give_up()
  @leave_race()
  @page = :rules
}

pub fn App.go_on(edit self) {
  claim Game.go_on.calls.size == 1

  @game.go_on()
  @leave_race()
}

fn App.leave_race(edit self) {
  @selected = 0
  @playback = none
}

// The selection wraps around the ends of the hand.
pub fn App.move_selection(edit self, by: Int) { @selected = (@selected + by).floor_mod(hand_size) }

pub fn App.play(edit self, slot: Slot) {
  // It plays that slot, once.
  claim @game.position.picks == old @game.position.picks + [slot]
  claim @game.position.stage == old @game.position.stage

  before = copy @game.position.heat.race
  @playback = Playback.new(before, @game.play(slot))
  @selected = slot
}

// Goes back to where the player made their latest pick, with that card marked.
pub fn App.take_back(edit self) {
  spec picks = old @game.position.picks
  spec opening = opening_of(old @game.position.season, :racing)
  claim starts_with(picks, @game.position.picks) and @game.position.stage is :racing
  claim is_latest_own_pick(opening, picks, @game.position.picks.size)
  claim @selected == picks[@game.position.picks.size] and @playback is none

  @selected = @game.take_back()
  @playback = none
}

pub fn App.advance_playback(edit self) {
  // No card is played for a player who is still racing.
  claim if (old @game.position.heat.race).boats[player].is_racing() {
    identical(@game.position, old @game.position)
  }

  edit playback = @playback else return
  playback.advance()
  if not playback.is_done() { return }

  @playback = none
  if @game.position.is_watching() { @play(@selected) }
}

// Goes straight to the player's next pick, or to the end of the race if they have no more.
pub fn App.skip_playback(edit self) {
  // No card is played for a player who is still racing.
  spec race = old @game.position.heat.race
  claim if race.boats[player].is_racing() or race.is_over() {
    identical(@game.position, old @game.position)
  }

  claim @game.position.stage == old @game.position.stage

  @game.race_on()
  @playback = none
}
