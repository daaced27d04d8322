// A season: one race on each kind of street, and the points that they add up to.
import bytes { Bytes }
import random
import ./heat { Heat }
import ./race { Race, Seat, seat_count, seats }
import ./street { Kind }

pub const race_count = 5

// From first place to last.
pub const points_for_place: [Int; seat_count] = [6, 4, 2, 1]

// Everyone in a race from first to last.
pub type Placings = List<Seat> where it.size == seat_count and seats.all(seat => it.has(seat))

pub type Season { pub readonly seed: Int, pub readonly results: List<Placings> = [] }
  where results.size <= race_count

pub Season is Bytes

pub fn Season.new(seed: Int) -> Season { Season { seed } }

pub fn Season.is_over(self) -> Bool { @results.size == race_count }

// The streets and the shuffles depend only on the seed, and not on how earlier races went.
pub fn Season.next_heat(self) -> Heat {
  require not @is_over()

  // Everyone starts one lane farther over in each race.
  claim every seat: Seat {
    result.race.boats[seat].spot.lane == (seat + @results.size) % 4
  }

  claim result.race.rounds_played == 0 and not result.race.is_over()

  number = @results.size
  var rng = random.stream(@seed, number)
  layout = street.generate(edit rng, Kind.all[number])
  Heat.new(Race.new(layout, number % street.lane_count), edit rng)
}

pub fn Season.add_result(edit self, race: Race) {
  require race.is_over() and not @is_over()

  claim @results == old @results + [race.placings()]

  // allow(slow-guard): it looks at four seats, once in a race.
  @results.push(race.placings())
}

pub fn Season.before_latest_race(self) -> Season {
  require not @results.is_empty()

  Season { seed: @seed, results: copy @results[..@results.size - 1] }
}

// This counts from 0 for the winner.
pub fn place_of(seat: Seat, placings: Placings) -> Seat {
  claim placings[result] == seat

  placings.find(seat) else panic("everyone has a place")
}

pub fn Season.points(self, seat: Seat) -> Int {
  claim result
    == 6 * times_placed(@results, seat, 0)
      + 4 * times_placed(@results, seat, 1)
      + 2 * times_placed(@results, seat, 2)
      + times_placed(@results, seat, 3)

  @results.sum(placings => points_for_place[place_of(seat, placings)])
}

spec fn times_placed(results: [Placings], seat: Seat, place: Seat) -> Int {
  results.count(placings => placings[place] == seat)
}

// Everyone from the most points to the fewest. The latest race settles a tie.
pub fn Season.standings(self) -> List<Seat> {
  claim is_permutation(result, seats)
  claim every lower in 0..result.size {
    every higher in 0..lower { @points(result[higher]) >= @points(result[lower]) }
  }

  claim if @results.last() is some(latest) {
    every lower in 0..result.size {
      every higher in 0..lower {
        @points(result[higher]) > @points(result[lower])
          or place_of(result[higher], latest) < place_of(result[lower], latest)
      }
    }
  }

  latest = @results.last() else seats
  latest.sorted_by(seat => -@points(seat))
}

// A better place is always worth more.
claim every place in 1..seat_count { points_for_place[place - 1] > points_for_place[place] }
