// Streets, seasons, keys and ways to read a screen, for the tests to share.
import random
import ./heat { player }
import ./race
import ./record { Entry, Finish, Record }
import ./rivals { Rival }
import ./season { Season }
import ./street { Ground, Kind, Spot, Street }

pub fn at(along: street.Along, lane: street.Lane) -> Spot { Spot { along, lane } }

// A street with three units of runoff in each lane, and only these features.
pub fn street_with(features: [(Spot, Ground)]) -> Street {
  var made = Street { name: "Test Street", runoff: [3; 4] }
  for (spot, ground) in features { made.cells[spot.index()] = ground }
  made
}

pub fn generated_street(seed: Int, kind: Kind) -> Street {
  var rng = random.new(seed)
  street.generate(edit rng, kind)
}

// Their seeds run from 101, which is the oldest. Otto won those that I finished and didn't win.
pub fn twelve_seasons() -> Record {
  finishes: List<Finish?> = [
    came(0, 26),
    came(0, 20),
    came(0, 22),
    none,
    came(1, 19),
    came(0, 18),
    came(3, 7),
    came(2, 14),
    came(0, 21),
    came(1, 20),
    came(0, 24),
    came(0, 19),
  ]
  Record { entries: List.filled_by(12, at => Entry { seed: 101 + at, finish: finishes[at] }) }
}

fn came(place: race.Seat, points: Int) -> Finish {
  Finish { place, points, winner: if place == 0 { 0 } else { 2 } }
}

// Card 1 in every round, with its playback skipped. These keys do nothing once a race is over, and
// no race has more rounds.
pub const finish_race = "1 ".repeat(40)

// From the page of rules or the standings, through a race, to its standings.
pub const whole_race = "\r{finish_race}\r"

// Presses Space after each of these keys.
pub fn with_skips(keys: Str) -> Text { keys.char_list().map(key => "{key} ").join("") }

// Returns a seed, and the keys that take me over the line there while two rivals are still racing.
// They leave the last playback running.
pub fn early_finish() -> (Int, Text) {
  for seed in 0..10 {
    var heat = Season.new(seed).next_heat(), keys = "", rng = random.new(0)
    while heat.awaits_player() {
      slot = Rival.otto.choose(heat.race, player, heat.hand.cards, edit rng)
      _ = heat.play(slot)
      keys.add(" {slot + 1}")
    }

    if not heat.race.is_over() { return (seed, keys) }
  }

  panic("I never finished ahead of two others")
}

// The words, with a single space between them.
pub fn squeezed(text: Str) -> Text { text.words().list().join(" ") }

pub fn squeezed_lines(screen: Str) -> List<Text> { screen.lines().map(line => squeezed(line)) }

// This child's line below the gutter.
pub fn line_of(name: Str, screen: Str) -> Text {
  screen.lines().first_where(line => line.words().get(1) == name and line.contains("■"))
    else panic("{name} has no line")
}
