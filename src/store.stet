// Keeps what's saved in one file, which each save replaces whole. So however the game is stopped,
// the file holds all of some save, and never a part of one.
import file_changes { Snapshot }
import io
import settings
import ./position { Position }
import ./record { Record }
import ./save_format { Saved, decode, encode }

// What can keep the game from saving when it starts.
pub type Trouble = unusable_folder | damaged | in_use

// A game that has just been stopped may take a moment to let go of the folder.
const time_to_let_go = 500ms

pub type Store {
  folder: Path,
  locked_folder: io.Stat,
  // What this game last put in the file.
  last_save: List<u8>,
  // A later save that failed, but may have taken effect, until the file shows whether it did.
  doubtful_save: List<u8>? = none,
  // Whether the file lacks some of the game, going by the latest save or look at it.
  pub readonly is_behind: Bool = false,
}

fn find_folder() -> Path {
  if_absolute(settings.path("XDG_STATE_HOME/paper-boats"))
    else if_absolute(settings.path("HOME/.local/state/paper-boats"))
    else fail Trouble.unusable_folder
}

// Any other path would depend on where the game is started.
fn if_absolute(path: Path?) -> Path? {
  if (try path).display().starts_with("/") { path } else { none }
}

fn file_in(folder: Path) -> Path { "{folder}/seasons" }

// With no file, the game starts afresh.
fn contents_of(found: Snapshot) -> List<u8> { found.bytes else encode(Saved {}) }

// Takes the folder for this game alone, and returns the game that's saved there. Keep the lock for
// as long as the store. It ends with the process, so a kill never leaves the folder locked.
pub fn open(fresh_seed: Int) -> (io.Lock, Store, Record, Position) fails Trouble {
  lock_and_load(fresh_seed) catch e {
    fail if e is Trouble(trouble) { trouble } else { Trouble.unusable_folder }
  }
}

fn lock_and_load(fresh_seed: Int) -> (io.Lock, Store, Record, Position) {
  // Nothing is written unless this game has the lock, and has found what's saved to be sound.
  claim before Snapshot.replace_if_unchanged(_, _, _) {
    io.lock returned _ and Saved.carry_on returned some(_)
  }

  folder = find_folder()
  io.make_folders(folder)
  lock = io.lock("{folder}/", time_to_let_go) catch io.Error { reason: :busy, .. } {
    fail Trouble.in_use
  }

  locked_folder = io.stat(folder) else fail Trouble.unusable_folder
  found = file_changes.snapshot(file_in(folder))
  contents = contents_of(found)
  saved = decode(contents) else fail Trouble.damaged
  position = saved.carry_on(fresh_seed) else fail Trouble.damaged

  // Writing the same bytes back finds out now whether the folder takes saves.
  check_folder(folder, locked_folder)
  found.replace_if_unchanged(file_in(folder), contents)
  (lock, Store { folder, locked_folder, last_save: contents }, saved.record, position)
}

// Every save has everything in it, so one that succeeds makes up for any that failed.
pub fn Store.save(edit self, saved: Saved) {
  @write(encode(saved)) catch _ {
    @is_behind = true
    return
  }

  @is_behind = false
}

// Fails if something else has changed the file, or removed it.
fn Store.write(edit self, contents: [u8]) {
  check_folder(@folder, @locked_folder)
  found = @read_file()
  @settle_doubtful_save(found)
  if found.bytes != @last_save { fail io.error(file_in(@folder), :changed) }

  found.replace_if_unchanged(file_in(@folder), contents) catch e {
    // It may have failed after the new file took the old one's place.
    @doubtful_save = copy contents
    @settle_doubtful_save(@read_file())
    fail e
  }

  @last_save = copy contents
}

// The doubt stays if the file holds neither save, since either may yet be put back.
fn Store.settle_doubtful_save(edit self, found: Snapshot) {
  if @doubtful_save is some(doubtful) and found.bytes == doubtful { @last_save = doubtful }
  if found.bytes == @last_save { @doubtful_save = none }
}

// If the folder has been removed, a new one of the same name may be another game's.
fn check_folder(folder: Path, locked_folder: io.Stat) {
  if not (io.stat(folder) is some(now) and now.is_same_file(locked_folder)) {
    fail io.error(folder, :changed)
  }
}

fn Store.read_file(self) -> Snapshot {
  // Reading a named pipe would freeze the game.
  file = file_in(@folder)
  if io.stat(file) is some(now) and now.kind is not :file { fail io.error(file, :not_file) }

  file_changes.snapshot(file)
}

// The store is behind unless the file, whoever wrote it, would bring this game back.
pub fn Store.compare_file_with(edit self, record: Record, position: Position) {
  saved = decode(contents_of(@read_file())) catch _ { none }
  @is_behind = not (saved is some(sound) and sound.brings_back(record, position))
}

// For the claims: the file, as it was last read, was judged to bring this game back.
pub spec fn was_found_to_hold(record: Record, position: Position) -> Bool {
  last file_changes.snapshot returned found
    and last Saved.brings_back(saved, judged_record, judged_position) returned true
    and decode(contents_of(found)) == saved
    and judged_record == record
    and identical(judged_position, position)
}
