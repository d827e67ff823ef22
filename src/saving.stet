// Replaces a number's pictures in a folder. The names have the number in them, so that this week's
// files don't replace last week's.
import io

pub data Pictures { problem: Text, solution: Text, pages: List<Text> }

// Anyone may read the pictures, as far as the user's umask allows.
const picture_mode = 0o666

fn page_name(number: Int, page: Int) -> Text { "variations-{number}-{page}.svg" }

// Whether a save of this number could have given a page this name.
fn is_page_name(name: Str, number: Int) -> Bool {
  digits = name.trim_prefix("variations-{number}-").trim_suffix(".svg")
  digits.to_int() is some(page) and page >= 1 and name == page_name(number, page)
}

// A picture is written under a name that starts like this, and then renamed.
fn draft_prefix(number: Int) -> Text { ".lasttricks-{number}.draft-" }

// Wherever this stops, a problem in the folder has its own solution and pages beside it, and no
// others. So the old problem is the first to go, and the new one is the last to arrive.
pub fn save(path: Path, number: Int, pictures: Pictures) {
  problem_name = "problem-{number}.svg"
  var files: List<(Text, Str)> = [("solution-{number}.svg", pictures.solution)]
  for at, page in pictures.pages { files.push((page_name(number, at + 1), page)) }
  files.push((problem_name, pictures.problem))

  folder = io.Folder.open_or_create(path)
  _lock = folder.lock()
  remove_drafts(folder, number)
  var surplus = List<Text>()
  for name in folder.list_names() {
    if files.any(file => file.0 == name) {
      check_replaceable(folder, name)
    } else if is_page_name(name, number) and folder.stat(name)?.kind != :folder {
      check_replaceable(folder, name)
      surplus.push(name)
    }
  }

  draft = draft_prefix(number)
  {
    // Nothing changes until every new picture is safely on the disk.
    for at, (name, svg) in files {
      folder.stage(name, svg, at: "{draft}{at}", mode: picture_mode)
    }

    folder.remove(problem_name)
    for name in surplus { folder.remove(name) }
    for at, (name, _) in files { folder.rename("{draft}{at}", name) }
  } catch e {
    remove_drafts(folder, number) catch _ {}  // The next save tries again.
    fail e
  }
}

fn remove_drafts(folder: io.Folder, number: Int) {
  for name in folder.list_names() {
    if name.starts_with(draft_prefix(number)) { folder.remove(name) }
  }
}

// Fails for a read-only file, a link or a folder, which a rename wouldn't notice in time. It
// changes nothing.
fn check_replaceable(folder: io.Folder, name: Str) {
  _ = folder.open_to_write(name, create: false, durable: false)
}
