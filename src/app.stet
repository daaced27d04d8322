// The state of the interface, and what the player can do to it. This knows nothing of the terminal.
import ./cards { Slot, hand_size }
import ./heat { Heat }
import ./race { Turn }
import ./season { Season }

pub type App {
  pub readonly season: Season,
  pub readonly heat: Heat,
  pub readonly selected: Slot = 0,
  pub readonly last_turns: List<Turn> = [],
}

pub fn App.new(seed: Int) -> App {
  season = Season.new(seed)
  App { heat: season.next_heat(), season }
}

// The selection wraps around the ends of the hand.
pub fn App.move_selection(edit self, by: Int) { @selected = (@selected + by).floor_mod(hand_size) }

pub fn App.play(edit self, slot: Slot) {
  require not @heat.race.is_over()

  @last_turns = @heat.play(slot).turns
  @selected = slot
}
