// Keeps the meet in a file between runs.
import file_changes
import io
import ./meet { Meet }

pub type MeetFile {
  // The meet that the file is known to hold.
  saved: Meet?,
  // What this run may have left in the file, where none means no file. There can be several, since
  // a save that fails may still have happened.
  own_versions: List<List<u8>?>,
  has_saved: Bool = false,
}

pub fn MeetFile.open(path: Path) -> MeetFile {
  bytes = file_changes.snapshot(path).bytes
  saved: Meet? = if bytes is some(contents) { Meet.from_json(contents) } else { none }
  MeetFile { saved, own_versions: [bytes] }
}

pub fn MeetFile.meet(self) -> Meet? { @saved }

pub fn MeetFile.holds(self, meet: Meet) -> Bool { @saved is some(saved) and saved == meet }

// Fails with `changed` instead of overwriting what another program or another run has saved.
pub fn MeetFile.save(edit self, path: Path, meet: Meet) {
  @saved = none
  current = file_changes.snapshot(path)
  if not @own_versions.has(current.bytes) { fail io.error(path, :changed) }

  contents = meet.to_json().into_bytes()
  @own_versions.push_unique(contents)
  current.replace_if_unchanged(path, contents)
  @own_versions = [contents]
  @saved = meet
  @has_saved = true
}

// Fails unless this run's work is in the file as the run ends. It doesn't undo anything that
// another program has done to the file.
pub fn MeetFile.finish(edit self, path: Path, meet: Meet) {
  if not @holds(meet) { return @save(path, meet) }
  if not @has_saved { return }

  // Reading something like a named pipe could wait forever.
  if io.stat(path) is some(found) and found.kind is not :file | :folder {
    fail io.error(path, :not_file)
  }

  contents = io.read(path)
  is_same = (Meet.from_json(contents) == meet) catch _ { false }
  if not is_same { fail io.error(path, :changed) }
}
