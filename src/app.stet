// The state of the interface, and what the player can do to it. This knows nothing of the terminal.
import bytes { Bytes }
import ./cards { Slot, hand_size }
import ./heat { Heat, player }
import ./playback { Playback }
import ./race { Seat, Turn }
import ./record { Entry, Record }
import ./season { Season, race_count }

pub type Stage = racing | standings

// All that it takes to carry on with a season. The streets, the shuffles and the rivals' choices
// follow from the seed, so a race is brought back by playing its picks again.
pub data Progress {
  season: Season,  // as it stood before this race
  picks: List<Slot>,
  stage: Stage,
}

// All that's kept from one run of the game to the next. A season leaves `progress` and enters
// `record` in one save, so it can't be in both, or be lost between them.
pub data Saved { record: Record = Record {}, progress: Progress? = none }

pub Saved is Bytes { is_saved = true }

// What can keep the game from saving when it starts.
pub type Trouble = unusable_folder | damaged | in_use

pub type Saving =
  | practice(Trouble?)  // There's no trouble if the player asked for practice.
  | saved
  | due
  | failed

pub type App {
  pub readonly saving: Saving = :practice(none),
  pub readonly record: Record = Record {},
  pub readonly stage: Stage = :racing,
  pub readonly season: Season,
  pub readonly heat: Heat,
  // The slot that was played in each round of this race.
  picks: List<Slot> = [],
  pub readonly selected: Slot = 0,
  pub readonly last_turns: List<Turn> = [],
  pub readonly playback: Playback? = none,
  pub shows_rules: Bool = false,
  pub shows_record: Bool = false,
  pub is_confirming_give_up: Bool = false,
  pub is_confirming_quit: Bool = false,
}
  // The standings include the race that has just been run, and a full season has no more races.
  claim match @stage {
    :racing => not @season.is_over()
    :standings => @heat.race.is_over() and @season.results.last() == @heat.race.placings()
  }

  // The race, every hand and the cards that are face down all follow from the season and the picks.
  claim identical(replayed(opening_of(@season, @stage), @picks), some(@heat))

  // Practice never turns into a game that saves, or the other way round.
  claim every pub method { (@saving is :practice(_)) == (old @saving is :practice(_)) }

  // Whatever changes the game also asks for a save.
  claim every pub method except [note_save] {
    if @saving is :saved | :failed {
      @saving == old @saving
        and @record == old @record
        and @season == old @season
        and @stage == old @stage
        and @picks == old @picks
        and identical(@heat, old @heat)
    }
  }

  // Until its race is left behind, a round of a saved season is never played again.
  claim every pub method except [go_on, give_up] {
    if @saving is not :practice(_) {
      @picks.size >= old @picks.size and @picks[..old @picks.size] == old @picks
    }
  }

  // Nothing else touches the record, or ends a season.
  claim every pub method except [go_on, give_up] {
    @record == old @record and @season == old @season
  }

// A fresh seed is short enough to jot down.
const fresh_seeds = 1_000_000

pub fn draw_fresh_seed() -> Int { Random.below(fresh_seeds) }

// Starts a practice season.
pub fn App.new(seed: Int, trouble: Trouble? = none) -> App {
  season = Season.new(seed)
  App { saving: :practice(trouble), heat: season.next_heat(), season }
}

// Carries on with the season under way, or else starts one with the fresh seed. This is none if the
// game can't have saved that.
pub fn App.from_saved(saved: Saved, fresh_seed: Int) -> App? {
  claim if result is some(app) { app.record == saved.record and app.saving is :saved }
  claim if saved.progress is some(progress) and App.resume(progress) is some(resumed) {
    result is some(app)
      and identical(app.heat, resumed.heat)
      and app.season == resumed.season
      and app.stage == resumed.stage
  }

  var app = if saved.progress is some(progress) {
    try App.resume(progress)
  } else {
    App.new(fresh_seed)
  }

  app.saving = :saved
  app.record = saved.record
  app
}

pub fn App.to_saved(self) -> Saved {
  claim result.record == @record and result.progress == @progress()

  Saved { record: @record, progress: @progress() }
}

// Whether carrying on from that save would bring back this game and its record. The save needn't
// have the rounds that the rivals race without the player, since those are raced again.
pub fn App.is_all_in(self, saved: Saved) -> Bool {
  var skipped = copy self
  skipped.skip_playback()
  App.from_saved(saved, @season.seed) is some(back) and back.to_saved() == skipped.to_saved()
}

pub fn App.is_practice(self) -> Bool { @saving is :practice(_) }

// Whether a season is under way that isn't practice.
pub fn App.has_saved_season(self) -> Bool { @is_under_way() and not @is_practice() }

// Practice on a season's seed would give away the rivals' cards in the races that are left.
pub fn App.can_show_seed(self) -> Bool { @is_practice() or @season.is_over() }

pub fn App.is_save_behind(self) -> Bool { @saving is :due | :failed }

// Whether quitting now would lose anything.
pub fn App.has_unsaved_play(self) -> Bool {
  if @is_practice() { @is_under_way() } else { @is_save_behind() }
}

fn App.ask_for_save(edit self) {
  if not @is_practice() { @saving = :due }
}

pub fn App.note_save(edit self, has_succeeded: Bool) {
  require not @is_practice()

  @saving = if has_succeeded { :saved } else { :failed }
}

// A season is under way from the player's first pick until its final standings appear.
pub fn App.is_under_way(self) -> Bool {
  @heat.race.rounds_played + @season.results.size > 0 and not @season.is_over()
}

// This is none unless a season is under way.
fn App.progress(self) -> Progress? {
  claim (result is not none) == @is_under_way()

  // Replaying it leads to this very heat, which `resume` is proved to bring back.
  claim if result is some(progress) {
    identical(replayed(opening_of(progress.season, :racing), progress.picks), some(@heat))
      and progress.stage == @stage
      and progress.season.seed == @season.seed
      and @season.results
        == if @stage is :racing {
          progress.season.results
        } else {
          progress.season.results + [@heat.race.placings()]
        }
  }

  if not @is_under_way() { return none }

  season = if @stage is :standings { @season.before_latest_race() } else { copy @season }
  Progress { season, picks: @picks, stage: @stage }
}

// Brings back a season with its playback skipped, and the first card marked. This is none if no
// season under way could have made that progress.
fn App.resume(progress: Progress) -> App? {
  // This leaves out a race in which the rivals still have to race on without the player.
  claim if replayed(opening_of(progress.season, :racing), progress.picks) is some(heat) {
    if progress.stage is :racing {
      if (heat.awaits_player() or heat.race.is_over())
          and heat.race.rounds_played + progress.season.results.size > 0 {
        result is some(app)
          and identical(app.heat, heat)
          and app.stage is :racing
          and app.season == progress.season
      }
    } else if heat.race.is_over() and progress.season.results.size < race_count - 1 {
      result is some(app)
        and identical(app.heat, heat)
        and app.stage is :standings
        and app.season.seed == progress.season.seed
        and app.season.results == progress.season.results + [heat.race.placings()]
    }
  }

  proof no_way_back(opening_of(progress.season, :racing), progress.picks, 0)
  if progress.season.is_over() { return none }

  var app = App { heat: progress.season.next_heat(), season: progress.season }
  for at, slot in progress.picks {
    invariant app.picks == progress.picks[..at]
      and app.season == progress.season
      and app.stage is :racing
      and app.is_practice()

    if app.heat.race.is_over() {
      prove progress.picks[..at + 1] == app.picks + [slot]
      proof no_way_back(opening_of(progress.season, :racing), progress.picks, at + 1)
      return none
    }

    app.play(slot)
    prove progress.picks[..at + 1] == progress.picks[..at] + [slot]
  }

  app.skip_playback()
  app.selected = 0
  if progress.stage is :standings {
    if not app.heat.race.is_over() { return none }
    app.enter_standings()
  }

  if app.is_under_way() { app } else { none }
}

// Goes from a race that's over to the standings, and from there to the next race or a new season.
pub fn App.go_on(edit self) {
  require @heat.race.is_over()

  // Each race is recorded once, and the results are kept until the season is over.
  claim @stage != old @stage
  claim match old @stage {
    :racing => @season.results == old @season.results + [(old @heat.race).placings()]
    :standings if (old @season).is_over() => @season.results.is_empty()
    :standings => @season == old @season
  }

  claim if @stage is :standings {
    identical(@heat, old @heat) and @season.seed == old @season.seed
  }

  // A saved season enters the record just as its final standings appear, and is then never saved as
  // under way.
  claim if @season.is_over() and not @is_practice() {
    @record.entries == old @record.entries + [Entry.of(@season)] and @to_saved().progress is none
  } else {
    @record == old @record
  }

  claim if @stage is :racing { @heat.race.rounds_played == 0 }

  // A saved season's seed is drawn afresh, so it doesn't follow from the one before.
  claim if not (old @season).is_over() {
    @season.seed == old @season.seed
  } else if @is_practice() {
    @season.seed == old @season.seed +% 1
  } else {
    last Random.below returned seed and @season.seed == seed
  }

  // Everyone starts each race one lane farther over.
  claim if @stage is :racing {
    every seat: Seat {
      @heat.race.boats[seat].spot.lane == (seat + @season.results.size) % 4
    }
  }

  match @stage {
    :racing => @enter_standings()
    :standings if @season.is_over() => @start_next_season()
    :standings => @start_race(@season)
  }

  @ask_for_save()
}

fn App.enter_standings(edit self) {
  require @stage is :racing and @heat.race.is_over()

  @season.record(@heat.race)
  @stage = :standings
  if @season.is_over() and not @is_practice() { @record.entries.push(Entry.of(@season)) }
}

// The next season is then ready behind the page of rules.
pub fn App.give_up(edit self) {
  require @has_saved_season()

  claim @record.entries == old @record.entries + [Entry { seed: old @season.seed, finish: none }]
  claim @to_saved().progress is none
  claim last Random.below returned seed and @season == Season.new(seed)

  @record.entries.push(Entry.of(@season))
  @start_next_season()
  @shows_rules = true
  @ask_for_save()
}

fn App.start_next_season(edit self) {
  @start_race(Season.new(if @is_practice() { @season.seed +% 1 } else { draw_fresh_seed() }))
}

fn App.start_race(edit self, take season: Season) {
  require not season.is_over()

  self = App { saving: @saving, record: @record, heat: season.next_heat(), season }
}

// The selection wraps around the ends of the hand.
pub fn App.move_selection(edit self, by: Int) { @selected = (@selected + by).floor_mod(hand_size) }

pub fn App.play(edit self, slot: Slot) {
  require not @heat.race.is_over()

  // One pick plays one round, and the player's boat is steered by the card that they picked.
  claim @heat.race.rounds_played == old @heat.race.rounds_played + 1
  claim @last_turns.map(turn => turn.seat) == (old @heat.race).move_order()
  claim every turn in @last_turns {
    if turn.seat == player { turn.move.card == (old @heat.hand.cards)[slot] }
  }

  claim @picks == old @picks + [slot] and @stage == old @stage

  before = copy @heat.race
  round = @heat.play(slot)
  @picks.push(slot)
  @last_turns = round.turns
  @playback = Playback.new(before, round)
  @selected = slot
  @ask_for_save()
}

// Only in practice, since a saved season never has a second pick in a round whose cards were seen.
pub fn App.can_take_back(self) -> Bool {
  @is_practice() and @stage is :racing and not @picks.is_empty()
}

// Goes back to where the player made their latest pick, with that card marked. It runs through the
// race again to find that, since any later rounds were raced by the rivals alone.
pub fn App.take_back(edit self) {
  require @can_take_back()

  // It only drops picks, so no card is played. The race and the hands follow from those it keeps.
  claim @picks.size < old @picks.size and @picks == (old @picks)[..@picks.size]
  claim @heat.awaits_player() and @selected == (old @picks)[@picks.size] and @playback is none

  // It drops just one pick of the player's.
  claim every later in @picks.size + 1..old @picks.size {
    not is_players_turn(replayed(opening_of(@season, :racing), (old @picks)[..later]))
  }

  // The race isn't in the standings yet.
  claim old @stage is :racing and @stage is :racing

  picks = copy @picks
  var heat = @season.next_heat(), turns = List<Turn>()
  for at, slot in picks {
    invariant identical(replayed(opening_of(@season, :racing), picks[..at]), some(heat))
    invariant if at == 0 {
      heat.awaits_player()
    } else {
      @picks == picks[..@picks.size]
        and identical(replayed(opening_of(@season, :racing), @picks), some(@heat))
        and @heat.awaits_player()
        and @selected == picks[@picks.size]
    }

    invariant every later in @picks.size + 1..at {
      not is_players_turn(replayed(opening_of(@season, :racing), picks[..later]))
    }

    if heat.awaits_player() {
      @heat = heat
      @picks = copy picks[..at]
      @last_turns = turns
      @selected = slot
    }

    turns = heat.play(slot).turns
    prove picks[..at + 1] == picks[..at] + [slot]
  }

  @playback = none
}

// Once the player has finished, the others race on with nothing to wait for.
fn App.is_watching(self) -> Bool { not @heat.awaits_player() and not @heat.race.is_over() }

pub fn App.advance_playback(edit self) {
  // No card is played for a player who is still racing.
  claim if (old @heat.race).boats[player].is_racing() { identical(@heat, old @heat) }

  edit playback = @playback else return
  playback.advance()
  if not playback.is_done() { return }

  @playback = none
  if @is_watching() { @play(@selected) }
}

// Goes straight to the player's next pick, or to the end of the race if they have no more.
pub fn App.skip_playback(edit self) {
  // No card is played for a player who is still racing.
  claim if (old @heat.race).boats[player].is_racing() { identical(@heat, old @heat) }
  claim if (old @heat.race).is_over() { identical(@heat, old @heat) }
  claim @stage == old @stage

  while @is_watching() { @play(@selected) }
  @playback = none
}

// The rest of this file is for the claims.

// The latest race as it began.
fn opening_of(season: Season, stage: Stage) -> Heat? {
  if stage is :standings and season.results.is_empty() { return none }

  before = if stage is :standings { season.before_latest_race() } else { copy season }
  if before.is_over() { none } else { before.next_heat() }
}

fn after_pick(heat: Heat?, slot: Slot) -> Heat? {
  var next = copy try heat
  if next.race.is_over() { return none }

  _ = next.play(slot)
  next
}

spec fn replayed(opening: Heat?, picks: [Slot]) -> Heat? {
  last = picks.last() else return opening
  after_pick(replayed(opening, picks[..picks.size - 1]), last)
}

spec fn is_players_turn(heat: Heat?) -> Bool { heat is some(now) and now.awaits_player() }

// Once a pick can't be played, no more picks will mend that.
proof fn no_way_back(opening: Heat?, picks: [Slot], count: Int) {
  require 0 <= count <= picks.size
  claim if replayed(opening, picks[..count]) is none { replayed(opening, picks) is none }

  if count < picks.size { no_way_back(opening, picks[..picks.size - 1], count) }
}
