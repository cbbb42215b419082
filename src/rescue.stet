// Copies of a meet that couldn't be saved, which are kept beside its file.
import io
import ./meet { Meet }

fn copy_path(meet_path: Path, number: Int) -> Path {
  if number == 1 { "{meet_path}.unsaved" } else { "{meet_path}.unsaved-{number}" }
}

// Saves a copy under the first name that's free, and returns its path.
pub fn save(meet_path: Path, meet: Meet) -> Path {
  // It only ever makes a new file, which holds this meet.
  claim never uses files except [io.save_new]
  claim before io.save_new(_, contents, _) { contents == meet.to_json().bytes }
  claim if succeeds { io.save_new returned _ }

  contents = meet.to_json()
  var number = 1
  loop {
    path = copy_path(meet_path, number)
    io.save_new(path, contents) catch io.Error { reason: :exists, .. } {
      number += 1
      continue
    }

    return path
  }
}

// What to tell the coach at the start, if an earlier run left a copy.
pub fn reminder(meet_path: Path) -> Text? {
  path = copy_path(meet_path, 1)
  has_copy = io.exists(path) catch e { return "Can't look for unsaved work: {e.unquoted()}" }
  if not has_copy { return none }
  "An earlier run left unsaved work in {path.display()}. It opens like any meet."
}
