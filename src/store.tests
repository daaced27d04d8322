import system { FakeDisk, FakeEnv }
import ./game { Game }

const folder = "/state/paper-boats"
const file = "/state/paper-boats/seasons"

with Env = FakeEnv { vars: Map.of_pairs([("XDG_STATE_HOME", "/state"), ("HOME", "/home/me")]) },
  Fs, Disk, FileInfo, FileControl = FakeDisk.new()

// Starts a game, plays the Dam this many times, and stops. Returns the game as it was left.
fn play_dams(count: Int, fresh_seed: Int = 12) -> Game {
  var (_lock, game) = Game.open(fresh_seed)
  for _ in 0..count { _ = game.play(3) }

  game
}

fn saved_bytes() -> List<u8> { Fs.files.get(file) else panic("nothing is saved") }

test "a season under way carries on, whatever the fresh seed" {
  before = play_dams(2)
  after = play_dams(0, fresh_seed: 99)
  expect after.position.season.seed == 12 and after.position.heat.race == before.position.heat.race
  expect not before.is_save_behind() and not after.is_save_behind()
}

test "with no season under way, the game takes the fresh seed" {
  expect play_dams(0).position.season.seed == 12
  expect play_dams(0, fresh_seed: 99).position.season.seed == 99
}

test "it writes one file, under XDG_STATE_HOME" {
  _ = play_dams(1)
  expect Fs.files.keys() == [file]
}

test "if XDG_STATE_HOME is unset or empty, the folder is under HOME" {
  if each(true, false) {
    Env.vars["XDG_STATE_HOME"] = ""
  } else {
    _ = Env.vars.swap_remove("XDG_STATE_HOME")
  }

  _ = play_dams(1)
  expect Fs.files.keys() == ["/home/me/.local/state/paper-boats/seasons"]
}

test "with neither, there's no folder to use" {
  Env.vars = Map()
  expect open(1) fails :unusable_folder
  expect Fs.files.is_empty()
}

test "if XDG_STATE_HOME is relative, the folder is under HOME, and what's saved there carries on" {
  Env.vars["XDG_STATE_HOME"] = each("rel", "~/st")
  _ = play_dams(1)
  expect Fs.files.keys() == ["/home/me/.local/state/paper-boats/seasons"]
  expect play_dams(0).position.heat.race.rounds_played == 1 and io.list_names(".").is_empty()
}

test "if HOME is relative too, there's no folder to use, and none is made" {
  Env.vars = Map.of_pairs([("XDG_STATE_HOME", "rel"), ("HOME", "relhome")])
  expect open(1) fails :unusable_folder
  expect Fs.files.is_empty() and io.list_names(".").is_empty()
}

type PathPiece = slash | dot | dots | tilde | space | name
type PathPieces = List<PathPiece> where it.size <= 4

table text_of(piece: PathPiece) -> Str {
  :slash => "/"
  :dot   => "."
  :dots  => ".."
  :tilde => "~"
  :space => " "
  :name  => "st"
}

// A path from the root begins with an empty step. A dot or a second slash leads nowhere new.
fn steps_of(path: Str) -> List<Text> {
  steps = path.split('/').map(step => copy step)
  steps[..1] + steps[1..].filter(step => step != "" and step != ".")
}

test "a value that doesn't begin with / counts as not set" (
  state_home: PathPieces?,
  home: PathPieces?,
) {
  Env.vars = Map()
  var expected = List<Text>()
  for (name, pieces, below) in [
    ("XDG_STATE_HOME", state_home, "paper-boats"),
    ("HOME", home, ".local/state/paper-boats"),
  ] {
    value = (pieces else continue).map(piece => text_of(piece)).join("")
    Env.vars[name] = value
    if value.starts_with("/") { expected.push("{value}/{below}") }
  }

  found: Path? = find_folder() catch Trouble(_) { none }
  expect found.map(path => steps_of(path.display())) == expected.first().map(path => steps_of(path))
}

test "a folder that can't be made, read or written is left as it was" {
  _ = play_dams(1)
  match each(0..4) {
    0 => {
      Fs.files["/plain"] = []
      Env.vars["XDG_STATE_HOME"] = "/plain"
    }
    1 => Fs.denied = [folder]
    2 => Fs.denied = [file]
    else => Fs.free_bytes = 0
  }

  before = copy Fs.files
  expect open(1) fails :unusable_folder
  expect Fs.files == before
}

test "a file that's cut short, added to or changed in any bit is damaged, and is left as it was" {
  _ = play_dams(3)
  whole = saved_bytes()
  var spoiled = List.filled_by(whole.size, size => copy whole[..size])
  spoiled.push(concat([whole, "\n"]))
  for bit in 0..8 * whole.size {
    var changed = copy whole
    changed[bit / 8] ^= u8(1 << (bit % 8))
    spoiled.push(changed)
  }

  for contents in spoiled {
    Fs.files[file] = contents
    expect open(1) fails :damaged
    expect saved_bytes() == contents and Fs.files.size == 1
  }
}

test "a file that reads well, but that no season could have made, is damaged" {
  progress = save_format.Progress {
    season: Game.practice(1).position.season,
    picks: [0],
    stage: :standings,
  }

  Fs.files[file] = encode(Saved { progress })
  expect open(1) fails :damaged
}

test "only one game has the folder at a time" {
  first = open(1)
  expect open(2) fails :in_use
  _ = take first
  expect not play_dams(1).is_save_behind()
}

test "a game whose folder was removed doesn't write over the game that has the new one" {
  var (_lock, game) = Game.open(1)
  io.remove_tree("/state/paper-boats")
  _ = play_dams(2)
  theirs = saved_bytes()
  _ = game.play(0)
  expect game.is_save_behind() and saved_bytes() == theirs
}

test "after a power cut during a save, the season is as it was before the pick or after it" {
  _ = play_dams(1)
  var (lock, game) = Game.open(1)
  Disk.power_loss_after = each(0..10)
  _ = game.play(3)
  _ = take lock
  Disk.restart(each(0..5))

  rounds = play_dams(0).position.heat.race.rounds_played
  expect rounds == 2 or (rounds == 1 and game.is_save_behind())
}

// What can happen to the saved file while a game is open.
type Step =
  | pick
  | pick_with_fault(calls_before: u8)
  | remove
  | write(List<u8>)
  | restore(age: u8)  // one of the game's own saves, of which 0 is the latest

type Steps = List<Step> where it.size <= 12

test "a save goes ahead just when the file holds what this game last put there" (steps: Steps) {
  var (_lock, game) = Game.open(12)
  var own_saves: List<List<u8>> = [saved_bytes()]
  for step in steps {
    match step {
      :remove => _ = Fs.files.swap_remove(file)
      :write(contents) => Fs.files[file] = contents
      :restore(age) => Fs.files[file] = own_saves.reversed()[age % own_saves.size]
      :pick | :pick_with_fault(_) => {
        before = copy Fs.files
        if step is :pick_with_fault(calls_before) { Fs.failing_calls = [calls_before % 40] }
        _ = game.play(3)
        Fs.failing_calls = []

        if before.get(file) == own_saves.last() {
          if step is :pick { expect not game.is_save_behind() }
          if not game.is_save_behind() { expect decode(saved_bytes()) == game.to_saved() }
          own_saves.push_unique(saved_bytes())
        } else {
          expect Fs.files.get(file) == before.get(file) and game.is_save_behind()
        }
      }
    }
  }
}

test "however far a save gets before the disk stops answering, the next one catches up" {
  var (_lock, game) = Game.open(12)
  for _ in 0..2 {
    Fs.failing_calls = [each(0..40)] + List.filled(100, 0)
    _ = game.play(3)
  }

  Fs.failing_calls = []
  _ = game.play(3)
  expect not game.is_save_behind() and decode(saved_bytes()) == game.to_saved()
}
