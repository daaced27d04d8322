// The state of the interface, and what the player can do to it. This knows nothing of the terminal.
import ./cards { Slot, hand_size }
import ./heat { player }
import ./playback { Playback }
import ./position { Position, is_latest_own_pick, opening_of, starts_with }
import ./race { Seat }
import ./record { Entry, Record }
import ./save_format { Saved }
import ./season { Season }

// What can keep the game from saving when it starts.
pub type Trouble = unusable_folder | damaged | in_use

pub type Saving =
  | practice(Trouble?)  // There's no trouble if the player asked for practice.
  | saved
  | due
  | failed

// What fills the window.
pub type Page =
  | season  // the race, or the standings after it
  | rules
  | give_up_question  // over the page of rules
  | record_from_rules
  | record_from_standings

pub type App {
  pub readonly saving: Saving = :practice(none),
  pub readonly record: Record = Record {},
  pub readonly position: Position,
  pub readonly selected: Slot = 0,
  pub readonly playback: Playback? = none,
  pub readonly page: Page = :rules,
  // q's question can be over any page, even the other question.
  pub readonly is_asking_to_quit: Bool = false,
}
  // Practice never turns into a game that saves, or the other way round.
  claim every pub method { (@saving is :practice(_)) == (old @saving is :practice(_)) }

  // Whatever changes the game also asks for a save.
  claim every pub method except [note_save] {
    if @saving is :saved | :failed {
      @saving == old @saving and @record == old @record and identical(@position, old @position)
    }
  }

  // Until its race is left behind, a round of a saved season is never played again.
  claim every pub method except [go_on, give_up] {
    if @saving is not :practice(_) { starts_with(@position.picks, old @position.picks) }
  }

  // Nothing else touches the record, or ends a season.
  claim every pub method except [go_on, give_up] {
    @record == old @record and @position.season == old @position.season
  }

// A fresh seed is short enough to jot down.
const fresh_seeds = 1_000_000

pub fn draw_fresh_seed() -> Int { Random.below(fresh_seeds) }

// Starts a practice season.
pub fn App.new(seed: Int, trouble: Trouble? = none) -> App {
  App { saving: :practice(trouble), position: Position.new(Season.new(seed)) }
}

// Carries on with the season under way, or else starts one with the fresh seed. This is none if the
// game can't have saved that.
pub fn App.from_saved(saved: Saved, fresh_seed: Int) -> App? {
  claim if result is some(app) { app.record == saved.record and app.saving is :saved }
  claim identical(result?.position, saved.carry_on(fresh_seed))

  App { saving: :saved, record: saved.record, position: try saved.carry_on(fresh_seed) }
}

pub fn App.to_saved(self) -> Saved { Saved.of(@record, @position) }

pub fn App.is_practice(self) -> Bool { @saving is :practice(_) }

// Whether a season is under way that isn't practice.
pub fn App.has_saved_season(self) -> Bool { @position.is_under_way() and not @is_practice() }

// Practice on a season's seed would give away the rivals' cards in the races that are left.
pub fn App.can_show_seed(self) -> Bool { @is_practice() or @position.season.is_over() }

pub fn App.is_save_behind(self) -> Bool { @saving is :due | :failed }

// Whether quitting now would lose anything.
pub fn App.has_unsaved_play(self) -> Bool {
  if @is_practice() { @position.is_under_way() } else { @is_save_behind() }
}

fn App.ask_for_save(edit self) {
  if not @is_practice() { @saving = :due }
}

pub fn App.note_save(edit self, has_succeeded: Bool) {
  require not @is_practice()

  @saving = if has_succeeded { :saved } else { :failed }
}

// Goes from a race that's over to the standings, and from there to the next race or a new season.
pub fn App.go_on(edit self) {
  require @position.heat.race.is_over()

  // Each race is recorded once, and the results are kept until the season is over.
  claim @position.stage != old @position.stage
  claim match old @position.stage {
    :racing => @position.season.results
      == old @position.season.results + [(old @position.heat.race).placings()]
    :standings if (old @position.season).is_over() => @position.season.results.is_empty()
    :standings => @position.season == old @position.season
  }

  claim if @position.stage is :standings {
    identical(@position.heat, old @position.heat)
      and @position.season.seed == old @position.season.seed
  }

  // A saved season enters the record just as its final standings appear, and is then never saved as
  // under way.
  claim if @position.season.is_over() and not @is_practice() {
    @record.entries == old @record.entries + [Entry.of(@position.season)]
      and @to_saved().progress is none
  } else {
    @record == old @record
  }

  claim if @position.stage is :racing { @position.heat.race.rounds_played == 0 }

  // A saved season's seed is drawn afresh, so it doesn't follow from the one before.
  claim if not (old @position.season).is_over() {
    @position.season.seed == old @position.season.seed
  } else if @is_practice() {
    @position.season.seed == old @position.season.seed +% 1
  } else {
    last Random.below returned seed and @position.season.seed == seed
  }

  // Everyone starts each race one lane farther over.
  claim if @position.stage is :racing {
    every seat: Seat {
      @position.heat.race.boats[seat].spot.lane == (seat + @position.season.results.size) % 4
    }
  }

  match @position.stage {
    :racing => @enter_standings()
    :standings if @position.season.is_over() => @start_next_season()
    :standings => @start_race(@position.season)
  }

  @ask_for_save()
}

fn App.enter_standings(edit self) {
  @position.enter_standings()
  if @position.season.is_over() and not @is_practice() {
    @record.entries.push(Entry.of(@position.season))
  }
}

pub fn App.show_rules(edit self) {
  require @page is :season

  @page = :rules
}

pub fn App.show_record(edit self) {
  require @page is :season | :rules and not @is_practice()

  @page = if @page is :rules { :record_from_rules } else { :record_from_standings }
}

pub fn App.ask_to_give_up(edit self) {
  require @page is :rules and @has_saved_season()

  @page = :give_up_question
}

pub fn App.go_back(edit self) {
  @page = match @page {
    :give_up_question | :record_from_rules => :rules
    :season | :rules | :record_from_standings => :season
  }
}

pub fn App.ask_to_quit(edit self) { @is_asking_to_quit = true }

pub fn App.keep_racing(edit self) { @is_asking_to_quit = false }

// Closes the question. The next season is then ready behind the page of rules.
pub fn App.give_up(edit self) {
  require @page is :give_up_question and @has_saved_season()

  claim @record.entries
    == old @record.entries + [Entry { seed: old @position.season.seed, finish: none }]
  claim @to_saved().progress is none
  claim last Random.below returned seed and @position.season == Season.new(seed)

  @record.entries.push(Entry.of(@position.season))
  @start_next_season()
  @page = :rules
  @ask_for_save()
}

fn App.start_next_season(edit self) {
  @start_race(
    Season.new(if @is_practice() { @position.season.seed +% 1 } else { draw_fresh_seed() })
  )
}

fn App.start_race(edit self, take season: Season) {
  require not season.is_over()

  @position = Position.new(season)
  @selected = 0
  @playback = none
}

// The selection wraps around the ends of the hand.
pub fn App.move_selection(edit self, by: Int) { @selected = (@selected + by).floor_mod(hand_size) }

pub fn App.play(edit self, slot: Slot) {
  require not @position.heat.race.is_over()

  claim @position.picks == old @position.picks + [slot] and @position.stage == old @position.stage

  before = copy @position.heat.race
  round = @position.play(slot)
  @playback = Playback.new(before, round)
  @selected = slot
  @ask_for_save()
}

// Only in practice, since a saved season never has a second pick in a round whose cards were seen.
pub fn App.can_take_back(self) -> Bool { @is_practice() and @position.has_pick_to_take_back() }

// Goes back to where the player made their latest pick, with that card marked.
pub fn App.take_back(edit self) {
  require @can_take_back()

  claim starts_with(old @position.picks, @position.picks) and @position.stage is :racing
  claim is_latest_own_pick(
    opening_of(@position.season, :racing),
    old @position.picks,
    @position.picks.size,
  )
  claim @selected == (old @position.picks)[@position.picks.size] and @playback is none

  @selected = @position.take_back()
  @playback = none
}

pub fn App.advance_playback(edit self) {
  // No card is played for a player who is still racing.
  claim if (old @position.heat.race).boats[player].is_racing() {
    identical(@position.heat, old @position.heat)
  }

  edit playback = @playback else return
  playback.advance()
  if not playback.is_done() { return }

  @playback = none
  if @position.is_watching() { @play(@selected) }
}

// Goes straight to the player's next pick, or to the end of the race if they have no more.
pub fn App.skip_playback(edit self) {
  // No card is played for a player who is still racing.
  claim if (old @position.heat.race).boats[player].is_racing() {
    identical(@position.heat, old @position.heat)
  }

  claim if (old @position.heat.race).is_over() { identical(@position.heat, old @position.heat) }
  claim @position.stage == old @position.stage

  if @position.is_watching() { @ask_for_save() }
  @position.race_on()
  @playback = none
}
