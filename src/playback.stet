// Replays a round that has already been settled: a look at the cards, each boat's move in turn, and
// then the water. It only shows what happened, so skipping it changes nothing.
import ./board { Scene }
import ./boat { Boat }
import ./race { Race, Round, Seat }
import ./street { Spot }

// A boat or the water moves one cell in a beat.
pub const beat = 50ms
const beats_to_read_cards = 8
const beats_after_move = 3

pub type Playback {
  start: Scene,
  round: Round,
  // The places as the round began, so that the outcomes appear from the top line down.
  pub readonly order: List<Seat>,
  beats_shown: Size = 0,
}

pub fn Playback.new(before: Race, take round: Round) -> Playback {
  Playback { start: Scene.of(before), round, order: before.placings() }
}

pub fn Playback.advance(edit self) { @beats_shown += 1 }

pub fn Playback.is_done(self) -> Bool {
  moving = @round.turns.sum(turn => turn.move.distance() + beats_after_move)
  @beats_shown >= beats_to_read_cards + moving + @round.waters.size
}

// Returns what to show now, and how many of the boats have made their moves.
pub fn Playback.now(self) -> (Scene, Int) {
  require not @is_done()

  var scene = copy @start, beats = @beats_shown - beats_to_read_cards
  for moves_made, turn in @round.turns {
    move = turn.move
    if beats < move.distance() {
      if beats > 0 {
        spot = Spot { along: move.before.spot.along + beats, lane: move.after.spot.lane }
        scene.boats[turn.seat] = Boat { spot, paper: move.before.paper }
      }

      return (scene, moves_made)
    }

    scene.boats[turn.seat] = move.after
    beats -= move.distance() + beats_after_move
  }

  if beats >= 0 {
    scene.gutter = @round.waters[beats]
    scene.ticks += beats + 1
  }

  (scene, @round.turns.size)
}
