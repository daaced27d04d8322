import ./cards { Card }
import ./helpers { generated_street, street_with }

fn all_beats(take playback: Playback) -> List<(Scene, Int)> {
  var beats = List<(Scene, Int)>()
  while not playback.is_done() {
    beats.push(playback.now())
    playback.advance()
  }

  beats
}

test "the boats move a cell at a time, one after another, before the water does" {
  before = Race.new(street_with([]))
  var race = copy before
  beats = all_beats(Playback.new(before, race.play([:dam, :straight, :straight, :puff])))
  var still = beats
    .filter(((scene, _)) => scene.gutter == before.gutter)
    .map(((scene, _)) => scene.boats.map(boat => "{boat.spot.along}").join(""))

  still.dedup()
  expect still.join(" ") == "1111 2111 3111 3211 3311 3411 3421 3431 3441 3442 3443 3444 3445"
  expect beats[0].1 == 0 and beats.last()?.1 == 4
}

test "a playback runs from the race as it was to the race as it is" (
  seed: Int,
  rounds: List<[Card; 4]>,
) {
  var race = Race.new(generated_street(seed, :leafy))
  for cards in rounds {
    if race.is_over() { break }

    before = copy race
    beats = all_beats(Playback.new(before, race.play(cards)))
    expect beats[0].0 == Scene.of(before) and beats.last()?.0 == Scene.of(race)
  }
}

test "the water is shown a tick at a time" {
  before = Race.new(street_with([]))
  (_, round) = before.after([:dam; 4])
  beats = all_beats(Playback.new(before, round))
  expect beats.last_items(12).map(((scene, _)) => scene.gutter) == round.waters
}
