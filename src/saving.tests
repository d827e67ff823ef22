import file_details
import sim
import system { FakeDisk }

with Fs, Disk, FileInfo, FileControl = FakeDisk.new()

// Each picture says which save it's from.
fn sample(name: Str, pages: Int) -> Pictures {
  Pictures {
    problem: "{name} problem",
    solution: "{name} solution",
    pages: List.filled_by(pages, at => "{name} page {at + 1}"),
  }
}

type Listing = List<(Text, Text)>

// What a folder should have after that save of No. 8.
fn listing_of(name: Str, pages: Int) -> Listing {
  var listing: Listing = [
    ("problem-8.svg", "{name} problem"),
    ("solution-8.svg", "{name} solution"),
  ]
  for page in 1..=pages {
    listing.push(("variations-8-{page}.svg", "{name} page {page}"))
  }

  listing.sorted()
}

fn board() -> Listing {
  var listing = Listing()
  for path, contents in Fs.files {
    if path.strip_prefix("board/") is some(name) { listing.push((name, contents.utf8_lossy())) }
  }

  listing.sorted()
}

test "a save replaces all of a number's pictures, with more pages, fewer or none" {
  (before, after) = (each(0, 1, 3, 11), each(0, 1, 3, 11))
  save("board", 8, sample("old", before))
  save("board", 8, sample("new", after))
  expect board() == listing_of("new", after)
}

test "an earlier page goes even if the pages before it are missing" {
  Fs.write_file("board/variations-8-7.svg", "old page 7")
  save("board", 8, sample("new", 1))
  expect board() == listing_of("new", 1)
}

test "other files are untouched, however like a page's their names are" {
  name = each(
    "variations-80-1.svg",
    "variations-18-1.svg",
    "variations-8.svg",
    "variations-8-.svg",
    "variations-8-0.svg",
    "variations-8-02.svg",
    "variations-8-+2.svg",
    "variations-8--2.svg",
    "variations-8-2-1.svg",
    "variations-8-notes.svg",
    "variations-8-2.svg.bak",
    "variations-8-2.png",
    "variations-8-2",
    "2.svg",
    "variations-8-2.svg/note",
    ".lasttricks-80.draft-0",
  )
  Fs.write_file("board/{name}", "mine")
  save("board", 8, sample("new", 1))
  expect board() == (listing_of("new", 1) + [(name, "mine")]).sorted()
}

test "if a picture can't be replaced or removed, all stay as they were" {
  save("board", 8, sample("old", 3))
  name = each("problem-8.svg", "solution-8.svg", "variations-8-2.svg", "variations-8-3.svg")
  if each(true, false) {
    Fs.denied = ["board/{name}"]
  } else {
    file_details.chmod("board/{name}", 0o444)
  }

  expect save("board", 8, sample("new", 2)) fails io.Error { reason: :denied, .. }
  expect board() == listing_of("old", 3)
}

test "so they do if a folder is in a new page's way" {
  save("board", 8, sample("old", 1))
  io.make_folders("board/variations-8-2.svg")
  expect save("board", 8, sample("new", 3)) fails io.Error { reason: :is_folder, .. }
  expect board() == listing_of("old", 1)
}

test "so they do if the disk fills up, or only says at a sync that a write failed" {
  save("board", 8, sample("old", 3))
  if each(true, false) {
    Fs.free_bytes = each(0, 15, 25, 35)
  } else {
    // Each of the four pictures is synced, and so is its name.
    Fs.syncs_before_failure = each(0..8)
  }

  expect save("board", 8, sample("new", 2)) fails io.Error { .. }
  expect board().filter(((name, _)) => not name.starts_with(".")) == listing_of("old", 3)
}

fn is_one_save(before: Int, after: Int) -> Bool {
  shown = board().filter(((name, _)) => not name.starts_with("."))
  not Fs.files.has("board/problem-8.svg")
    or shown == listing_of("old", before)
    or shown == listing_of("new", after)
}

test "whatever fails, a problem has its own solution and pages, and no others" {
  (before, after) = each((3, 1), (1, 2), (2, 0))
  save("board", 8, sample("old", before))
  always(
    () => is_one_save(before, after),
    () => {
      simulate(() => sim.with_crashes(() => {
        save("board", 8, sample("new", after)) catch _ {}
      }))
    },
  )

  // Saving again finishes the job, and leaves no drafts.
  save("board", 8, sample("new", after))
  expect board() == listing_of("new", after)
}

test "so it has if the power fails at any point" {
  (before, after) = each((3, 1), (1, 2))
  save("board", 8, sample("old", before))
  changes = each(0..=60)
  Disk.power_loss_after = changes
  is_saved = {
    save("board", 8, sample("new", after))
    true
  } catch _ {
    false
  }

  Disk.restart(each(0..4))
  expect is_one_save(before, after)
  expect not is_saved or board() == listing_of("new", after)
  expect is_saved or changes < 60
}
