// What a save holds, how a game is brought back from one, and the bytes that stand for it.
import bytes { Bytes }
import crc
import ./cards { Slot }
import ./position { Position, Stage, opening_of, replayed }
import ./record { Record }
import ./season { Season, race_count }

// All that it takes to carry on with a season.
pub data Progress {
  season: Season,  // as it stood before this race
  picks: List<Slot>,
  stage: Stage,
}

// All that's kept from one run of the game to the next. A season leaves `progress` and enters
// `record` in one save, so it can't be in both, or be lost between them.
pub data Saved { record: Record = Record {}, progress: Progress? = none }

pub Saved is Bytes { is_saved = true }

pub fn Saved.of(record: Record, position: Position) -> Saved {
  claim result.record == record and result.progress == Progress.of(position)

  Saved { record, progress: Progress.of(position) }
}

// Carries on with the season under way, or else starts one with the fresh seed. This is none if the
// game can't have saved this.
pub fn Saved.carry_on(self, fresh_seed: Int) -> Position? {
  claim if @progress is some(progress) { identical(result, progress.resume()) }

  if @progress is some(progress) { progress.resume() } else { Position.new(Season.new(fresh_seed)) }
}

// Whether carrying on from this save would bring back that record and that position. It needn't
// have the rounds that the rivals race without the player, since those are raced again.
pub fn Saved.brings_back(self, record: Record, position: Position) -> Bool {
  var raced_on = copy position
  raced_on.race_on()
  @record == record
    and @carry_on(position.season.seed) is some(back)
    and Progress.of(back) == Progress.of(raced_on)
}

// This is none unless a season is under way.
fn Progress.of(position: Position) -> Progress? {
  claim (result is not none) == position.is_under_way()

  // Replaying it leads to this very heat, which `resume` is proved to bring back.
  claim if result is some(progress) {
    identical(replayed(opening_of(progress.season, :racing), progress.picks), some(position.heat))
      and progress.stage == position.stage
      and progress.season.seed == position.season.seed
      and position.season.results
        == if position.stage is :racing {
          progress.season.results
        } else {
          progress.season.results + [position.heat.race.placings()]
        }
  }

  if not position.is_under_way() { return none }

  season = if position.stage is :standings {
    position.season.before_latest_race()
  } else {
    copy position.season
  }

  Progress { season, picks: position.picks, stage: position.stage }
}

// Brings the season back, and plays any rounds that the rivals have left to race alone. This is
// none if no season under way could have made this progress.
fn Progress.resume(self) -> Position? {
  // This leaves out a race in which the rivals still have to race on without the player.
  claim if replayed(opening_of(@season, :racing), @picks) is some(heat) {
    if @stage is :racing {
      if (heat.awaits_player() or heat.race.is_over())
          and heat.race.rounds_played + @season.results.size > 0 {
        result is some(position)
          and identical(position.heat, heat)
          and position.stage is :racing
          and position.season == @season
      }
    } else if heat.race.is_over() and @season.results.size < race_count - 1 {
      result is some(position)
        and identical(position.heat, heat)
        and position.stage is :standings
        and position.season.seed == @season.seed
        and position.season.results == @season.results + [heat.race.placings()]
    }
  }

  var position = try Position.after_picks(@season, @picks)
  position.race_on()
  if @stage is :standings {
    if not position.heat.race.is_over() { return none }
    position.enter_standings()
  }

  if position.is_under_way() { position } else { none }
}

const checksum_size = 4

// A checksum comes first, since a damaged seed or pick would still read as some other season.
pub fn encode(saved: Saved) -> List<u8> {
  claim decode(result) == saved

  body = bytes.encode(saved)
  concat([crc.crc32c(0, body).be_bytes(), body])
}

pub fn decode(contents: [u8]) -> Saved? {
  checksum = try contents.be32(0)
  body = contents[checksum_size..]
  if crc.crc32c(0, body) == checksum { bytes.try_decode<Saved>(body) } else { none }
}
