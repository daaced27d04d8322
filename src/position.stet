// Where the player stands in a season. The streets, the shuffles and the rivals' choices follow
// from the seed, so both carrying on and taking back get to a position by playing its picks again.
import ./cards { Slot }
import ./heat { Heat, player }
import ./race { Round, Seat, Turn }
import ./season { Season }

pub type Stage = racing | standings

pub type Position {
  pub readonly season: Season,
  pub readonly stage: Stage = :racing,
  pub readonly heat: Heat,
  // The slot that was played in each round of this race.
  pub readonly picks: List<Slot> = [],
  pub readonly last_turns: List<Turn> = [],
  // Where the player's own latest pick is in `picks`. The rivals raced any later rounds alone.
  latest_own_pick: Size = 0,
}
  // The standings include the race that has just been run, and a full season has no more races.
  claim match @stage {
    :racing => not @season.is_over()
    :standings => @heat.race.is_over() and @season.results.last() == @heat.race.placings()
  }

  // The race, every hand and the cards that are face down all follow from the season and the picks.
  claim identical(replayed(opening_of(@season, @stage), @picks), some(@heat))

  // A race opens on the player's turn, so any picks include one of their own to go back to.
  claim if @picks.is_empty() {
    @heat.awaits_player()
  } else {
    is_latest_own_pick(opening_of(@season, @stage), @picks, @latest_own_pick)
  }

// The start of the season's next race.
pub fn Position.new(take season: Season) -> Position {
  require not season.is_over()

  Position { heat: season.next_heat(), season }
}

// Where these picks lead in the season's next race. This is none if they can't all be played.
pub fn Position.after_picks(season: Season, picks: [Slot]) -> Position? {
  claim (result is not none) == (replayed(opening_of(season, :racing), picks) is not none)
  claim if result is some(position) {
    position.season == season and position.stage is :racing and position.picks == picks
  }

  proof no_way_back(opening_of(season, :racing), picks, 0)
  if season.is_over() { return none }

  var position = Position.new(copy season)
  for at, slot in picks {
    invariant position.picks == picks[..at]
      and position.season == season
      and position.stage is :racing

    prove picks[..at + 1] == picks[..at] + [slot]
    if position.heat.race.is_over() {
      proof no_way_back(opening_of(season, :racing), picks, at + 1)
      return none
    }

    _ = position.play(slot)
  }

  position
}

// A season is under way from the player's first pick until its final standings appear.
pub fn Position.is_under_way(self) -> Bool {
  @heat.race.rounds_played + @season.results.size > 0 and not @season.is_over()
}

// Once the player has finished, the others race on with nothing to wait for.
pub fn Position.is_watching(self) -> Bool { not @heat.awaits_player() and not @heat.race.is_over() }

pub fn Position.play(edit self, slot: Slot) -> Round {
  require not @heat.race.is_over()

  // One pick plays one round, and the player's boat is steered by the card that they picked.
  claim @heat.race.rounds_played == old @heat.race.rounds_played + 1
  claim @last_turns.map(turn => turn.seat) == (old @heat.race).move_order()
  claim every turn in @last_turns {
    if turn.seat == player { turn.move.card == (old @heat.hand.cards)[slot] }
  }

  claim @picks == old @picks + [slot] and @stage == old @stage and @season == old @season

  if @heat.awaits_player() { @latest_own_pick = @picks.size }
  round = @heat.play(slot)
  @picks.push(slot)
  prove every count in 0..@picks.size { @picks[..count] == (old @picks)[..count] }
  @last_turns = round.turns
  round
}

// Plays all of the rounds that the rivals have left to race without the player.
pub fn Position.race_on(edit self) {
  // No card is played for a player who is still racing.
  claim if not (old self).is_watching() { identical(self, old self) }
  claim starts_with(@picks, old @picks) and @stage == old @stage and @season == old @season

  while @is_watching() {
    _ = @play(@picks.last() else panic("nobody finishes without a pick"))
  }
}

pub fn Position.enter_standings(edit self) {
  require @stage is :racing and @heat.race.is_over()

  @season.add_result(@heat.race)
  @stage = :standings
}

pub fn Position.has_pick_to_take_back(self) -> Bool { @stage is :racing and not @picks.is_empty() }

// Goes back to where the player made their latest pick, and returns that pick.
pub fn Position.take_back(edit self) -> Slot {
  require @has_pick_to_take_back()

  // It only drops picks, so no card is played. The race and the hands follow from those it keeps.
  claim @picks.size < old @picks.size and starts_with(old @picks, @picks)
  claim @heat.awaits_player() and result == (old @picks)[@picks.size]

  // It drops just one pick of the player's.
  claim is_latest_own_pick(opening_of(@season, :racing), old @picks, @picks.size)

  // The race isn't in the standings yet.
  claim old @stage is :racing and @stage is :racing and @season == old @season

  slot = @picks[@latest_own_pick]
  self = Position.after_picks(@season, @picks[..@latest_own_pick])
    else panic("those picks have been played before")
  slot
}

// The rest of this file is for the claims.

// The latest race as it began.
pub fn opening_of(season: Season, stage: Stage) -> Heat? {
  if stage is :standings and season.results.is_empty() { return none }

  before = if stage is :standings { season.before_latest_race() } else { copy season }
  if before.is_over() { none } else { before.next_heat() }
}

fn after_pick(heat: Heat?, slot: Slot) -> Heat? {
  var next = copy try heat
  if next.race.is_over() { return none }

  _ = next.play(slot)
  next
}

pub spec fn replayed(opening: Heat?, picks: [Slot]) -> Heat? {
  last = picks.last() else return opening
  after_pick(replayed(opening, picks[..picks.size - 1]), last)
}

spec fn is_players_turn(heat: Heat?) -> Bool { heat is some(now) and now.awaits_player() }

// Whether the pick at this place was made on the player's turn, and no later one was.
pub spec fn is_latest_own_pick(opening: Heat?, picks: [Slot], at: Int) -> Bool {
  0 <= at < picks.size
    and is_players_turn(replayed(opening, picks[..at]))
    and every later in at + 1..picks.size { not is_players_turn(replayed(opening, picks[..later])) }
}

pub spec fn starts_with(picks: [Slot], first: [Slot]) -> Bool {
  first.size <= picks.size and picks[..first.size] == first
}

// Once a pick can't be played, no more picks will mend that.
proof fn no_way_back(opening: Heat?, picks: [Slot], count: Int) {
  require 0 <= count <= picks.size
  claim if replayed(opening, picks[..count]) is none { replayed(opening, picks) is none }

  if count < picks.size { no_way_back(opening, picks[..picks.size - 1], count) }
}
