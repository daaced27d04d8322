// An empty disk for a game to save on. A test asks for it by `with store`.
import system { FakeDisk, FakeEnv }

with Env = FakeEnv { vars: Map.of_pairs([("XDG_STATE_HOME", "/state")]) },
  Fs, Disk, FileInfo, FileControl = FakeDisk.new()

pub fn fill_disk() { Fs.free_bytes = 0 }

pub fn put_on_disk(saved: Saved) { Fs.files["/state/paper-boats/seasons"] = encode(saved) }
