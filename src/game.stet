// A game, which is either practice or saved. A saved one keeps a record. It saves itself at the end
// of each method that changes it, so a pick is on the disk before its round can be shown.
import file_changes { Snapshot }
import io
import ./cards { Slot }
import ./position { Position, starts_with }
import ./race { Round, Seat }
import ./record { Entry, Record }
import ./save_format { Saved, decode }
import ./season { Season }
import ./store as stores { Store, Trouble }

pub type Mode =
  | practice(Trouble?)  // There's no trouble if the player asked for practice.
  | saving(Store)

pub type Game {
  pub readonly mode: Mode,
  pub readonly record: Record = Record {},
  pub readonly position: Position,
}
  // Practice never turns into a game that saves, or the other way round.
  claim every pub method { @is_practice() == (old self).is_practice() }

  // Whatever changes a saved game also tries to save it.
  claim every pub method {
    @is_practice()
      or (@record == old @record and identical(@position, old @position))
      or (last Store.save(_, saved) returned _ and saved == @to_saved())
  }

  // It then counts as saved only if all of it has been written.
  claim every pub method except [catch_up] {
    if not @is_practice() and not @is_save_behind() {
      (not (old self).is_save_behind() and Store.save never called)
        or any Snapshot.replace_if_unchanged(_, _, contents) returned _ {
          decode(contents) == @to_saved()
        }
    }
  }

  // Until its race is left behind, a round of a saved season is never played again.
  claim every pub method except [go_on, give_up] {
    if not @is_practice() { starts_with(@position.picks, old @position.picks) }
  }

  // Nothing else touches the record, or ends a season.
  claim every pub method except [go_on, give_up] {
    @record == old @record and @position.season == old @position.season
  }

// A fresh seed is short enough to jot down.
const fresh_seeds = 1_000_000

pub fn draw_fresh_seed() -> Int {
  claim last Random.below returned number and result == number

  Random.below(fresh_seeds)
}

pub fn Game.practice(seed: Int, trouble: Trouble? = none) -> Game {
  Game { mode: :practice(trouble), position: Position.new(Season.new(seed)) }
}

// Carries on with what's saved. Keep the lock for as long as the game.
pub fn Game.open(fresh_seed: Int) -> (io.Lock, Game) fails Trouble {
  claim if succeeds {
    not result.1.is_practice()
      and any Saved.carry_on(saved, _) returned position {
        result.1.record == saved.record and identical(some(result.1.position), position)
      }
  }

  (lock, store, record, position) = stores.open(fresh_seed)
  (lock, Game { mode: :saving(store), record, position })
}

pub fn Game.to_saved(self) -> Saved { Saved.of(@record, @position) }

pub fn Game.is_practice(self) -> Bool { @mode is :practice(_) }

// Whether a season is under way that isn't practice.
pub fn Game.has_saved_season(self) -> Bool { @position.is_under_way() and not @is_practice() }

pub fn Game.is_save_behind(self) -> Bool { @mode is :saving(store) and store.is_behind }

// Whether quitting now would lose anything.
pub fn Game.has_unsaved_play(self) -> Bool {
  if @is_practice() { @position.is_under_way() } else { @is_save_behind() }
}

fn Game.save(edit self) {
  claim if (old self).is_practice() { Snapshot.replace_if_unchanged never called }

  if edit @mode is :saving(store) { store.save(Saved.of(@record, @position)) }
}

// Tries any save that's behind, and then goes by what the file holds. How the last save ended can't
// tell: the file may have gone since, or a save that failed may have had nothing new in it.
pub fn Game.catch_up(edit self) {
  claim if (old self).is_practice() { Snapshot.replace_if_unchanged never called }

  // It counts as saved only if the file, as it was last read, brings this game back.
  claim if not @is_practice() and not @is_save_behind() {
    stores.was_found_to_hold(@record, @position)
  }

  if @is_save_behind() { @save() }
  if edit @mode is :saving(store) { store.compare_file_with(@record, @position) }
}

// Goes from a race that's over to the standings, and from there to the next race or a new season.
pub fn Game.go_on(edit self) {
  require @position.heat.race.is_over()

  // Each race is recorded once, and the results are kept until the season is over.
  claim @position.stage != old @position.stage
  claim match old @position.stage {
    :racing => @position.season.results
      == old @position.season.results + [(old @position.heat.race).placings()]
    :standings if (old @position.season).is_over() => @position.season.results.is_empty()
    :standings => @position.season == old @position.season
  }

  claim if @position.stage is :standings {
    identical(@position.heat, old @position.heat)
      and @position.season.seed == old @position.season.seed
  }

  // A saved season enters the record just as its final standings appear, and is then never saved as
  // under way.
  claim if @position.season.is_over() and not @is_practice() {
    @record.entries == old @record.entries + [Entry.of(@position.season)]
      and @to_saved().progress is none
  } else {
    @record == old @record
  }

  claim if @position.stage is :racing { @position.heat.race.rounds_played == 0 }

  // A saved season's seed is drawn afresh, so it doesn't follow from the one before.
  claim if not (old @position.season).is_over() {
    @position.season.seed == old @position.season.seed
  } else if @is_practice() {
    @position.season.seed == old @position.season.seed +% 1
  } else {
    last draw_fresh_seed returned seed and @position.season.seed == seed
  }

  // Everyone starts each race one lane farther over.
  claim if @position.stage is :racing {
    every seat: Seat {
      @position.heat.race.boats[seat].spot.lane == (seat + @position.season.results.size) % 4
    }
  }

  match @position.stage {
    :racing => @enter_standings()
    :standings if @position.season.is_over() => @start_next_season()
    :standings => @position = Position.new(@position.season)
  }

  @save()
}

fn Game.enter_standings(edit self) {
  @position.enter_standings()
  if @position.season.is_over() and not @is_practice() {
    @record.entries.push(Entry.of(@position.season))
  }
}

pub fn Game.give_up(edit self) {
  require @has_saved_season()

  claim @record.entries
    == old @record.entries + [Entry { seed: old @position.season.seed, finish: none }]
  claim @to_saved().progress is none
  claim last draw_fresh_seed returned seed and @position.season == Season.new(seed)

  @record.entries.push(Entry.of(@position.season))
  @start_next_season()
  @save()
}

fn Game.start_next_season(edit self) {
  seed = if @is_practice() { @position.season.seed +% 1 } else { draw_fresh_seed() }
  @position = Position.new(Season.new(seed))
}

pub fn Game.play(edit self, slot: Slot) -> Round {
  require not @position.heat.race.is_over()

  round = @position.play(slot)
  @save()
  round
}

pub fn Game.race_on(edit self) {
  if not @position.is_watching() { return }

  @position.race_on()
  @save()
}

// Only in practice, since a saved season never has a second pick in a round whose cards were seen.
pub fn Game.can_take_back(self) -> Bool { @is_practice() and @position.has_pick_to_take_back() }

// Returns the pick that was taken back.
pub fn Game.take_back(edit self) -> Slot {
  require @can_take_back()

  @position.take_back()
}
