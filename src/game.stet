// A game, whether it's practice or saved: where the player stands, their record, and what they may
// do next.
import ./cards { Slot }
import ./position { Position, starts_with }
import ./race { Round, Seat }
import ./record { Entry, Record }
import ./save_format { Saved }
import ./season { Season }

// What can keep the game from saving when it starts.
pub type Trouble = unusable_folder | damaged | in_use

pub type Saving =
  | practice(Trouble?)  // There's no trouble if the player asked for practice.
  | saved
  | due
  | failed

pub type Game {
  pub readonly saving: Saving = :practice(none),
  pub readonly record: Record = Record {},
  pub readonly position: Position,
}
  // Practice never turns into a game that saves, or the other way round.
  claim every pub method { (@saving is :practice(_)) == (old @saving is :practice(_)) }

  // Whatever changes the game also asks for a save.
  claim every pub method except [note_save] {
    if @saving is :saved | :failed {
      @saving == old @saving and @record == old @record and identical(@position, old @position)
    }
  }

  // Until its race is left behind, a round of a saved season is never played again.
  claim every pub method except [go_on, give_up] {
    if @saving is not :practice(_) { starts_with(@position.picks, old @position.picks) }
  }

  // Nothing else touches the record, or ends a season.
  claim every pub method except [go_on, give_up] {
    @record == old @record and @position.season == old @position.season
  }

// A fresh seed is short enough to jot down.
const fresh_seeds = 1_000_000

pub fn draw_fresh_seed() -> Int { Random.below(fresh_seeds) }

pub fn Game.practice(seed: Int, trouble: Trouble? = none) -> Game {
  Game { saving: :practice(trouble), position: Position.new(Season.new(seed)) }
}

// Carries on with the season under way, or else starts one with the fresh seed. This is none if the
// game can't have saved that.
pub fn Game.from_saved(saved: Saved, fresh_seed: Int) -> Game? {
  claim if result is some(game) { game.record == saved.record and game.saving is :saved }
  claim identical(result?.position, saved.carry_on(fresh_seed))

  Game { saving: :saved, record: saved.record, position: try saved.carry_on(fresh_seed) }
}

pub fn Game.to_saved(self) -> Saved { Saved.of(@record, @position) }

pub fn Game.is_practice(self) -> Bool { @saving is :practice(_) }

// Whether a season is under way that isn't practice.
pub fn Game.has_saved_season(self) -> Bool { @position.is_under_way() and not @is_practice() }

// Practice on a season's seed would give away the rivals' cards in the races that are left.
pub fn Game.can_show_seed(self) -> Bool { @is_practice() or @position.season.is_over() }

pub fn Game.is_save_behind(self) -> Bool { @saving is :due | :failed }

// Whether quitting now would lose anything.
pub fn Game.has_unsaved_play(self) -> Bool {
  if @is_practice() { @position.is_under_way() } else { @is_save_behind() }
}

fn Game.ask_for_save(edit self) {
  if not @is_practice() { @saving = :due }
}

pub fn Game.note_save(edit self, has_succeeded: Bool) {
  require not @is_practice()

  @saving = if has_succeeded { :saved } else { :failed }
}

// Goes from a race that's over to the standings, and from there to the next race or a new season.
pub fn Game.go_on(edit self) {
  require @position.heat.race.is_over()

  // Each race is recorded once, and the results are kept until the season is over.
  claim @position.stage != old @position.stage
  claim match old @position.stage {
    :racing => @position.season.results
      == old @position.season.results + [(old @position.heat.race).placings()]
    :standings if (old @position.season).is_over() => @position.season.results.is_empty()
    :standings => @position.season == old @position.season
  }

  claim if @position.stage is :standings {
    identical(@position.heat, old @position.heat)
      and @position.season.seed == old @position.season.seed
  }

  // A saved season enters the record just as its final standings appear, and is then never saved as
  // under way.
  claim if @position.season.is_over() and not @is_practice() {
    @record.entries == old @record.entries + [Entry.of(@position.season)]
      and @to_saved().progress is none
  } else {
    @record == old @record
  }

  claim if @position.stage is :racing { @position.heat.race.rounds_played == 0 }

  // A saved season's seed is drawn afresh, so it doesn't follow from the one before.
  claim if not (old @position.season).is_over() {
    @position.season.seed == old @position.season.seed
  } else if @is_practice() {
    @position.season.seed == old @position.season.seed +% 1
  } else {
    last Random.below returned seed and @position.season.seed == seed
  }

  // Everyone starts each race one lane farther over.
  claim if @position.stage is :racing {
    every seat: Seat {
      @position.heat.race.boats[seat].spot.lane == (seat + @position.season.results.size) % 4
    }
  }

  match @position.stage {
    :racing => @enter_standings()
    :standings if @position.season.is_over() => @start_next_season()
    :standings => @position = Position.new(@position.season)
  }

  @ask_for_save()
}

fn Game.enter_standings(edit self) {
  @position.enter_standings()
  if @position.season.is_over() and not @is_practice() {
    @record.entries.push(Entry.of(@position.season))
  }
}

pub fn Game.give_up(edit self) {
  require @has_saved_season()

  claim @record.entries
    == old @record.entries + [Entry { seed: old @position.season.seed, finish: none }]
  claim @to_saved().progress is none
  claim last Random.below returned seed and @position.season == Season.new(seed)

  @record.entries.push(Entry.of(@position.season))
  @start_next_season()
  @ask_for_save()
}

fn Game.start_next_season(edit self) {
  seed = if @is_practice() { @position.season.seed +% 1 } else { draw_fresh_seed() }
  @position = Position.new(Season.new(seed))
}

pub fn Game.play(edit self, slot: Slot) -> Round {
  require not @position.heat.race.is_over()

  round = @position.play(slot)
  @ask_for_save()
  round
}

pub fn Game.race_on(edit self) {
  if not @position.is_watching() { return }

  @position.race_on()
  @ask_for_save()
}

// Only in practice, since a saved season never has a second pick in a round whose cards were seen.
pub fn Game.can_take_back(self) -> Bool { @is_practice() and @position.has_pick_to_take_back() }

// Returns the pick that was taken back.
pub fn Game.take_back(edit self) -> Slot {
  require @can_take_back()

  @position.take_back()
}
