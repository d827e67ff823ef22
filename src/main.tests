// These tests run the real main on a simulated machine. After the helpers that they share, each
// subject has a section.
import server/scenarios {
  CommandResult, check_concurrent, main_host, read_file, run_command, start_command, write_file,
}
import ./blemishes { blemishes_in }
import ./page { page_of }
import ./reader { captions_on }

fn with_tool(scene: fn()) { scenarios.run(main, autostart: false, scene) }

// Everything in the folder named board, in order of name.
fn board_files() -> Map<Text, Text> {
  var files = List<(Text, Text)>()
  main_host().edit_disk((edit disk) => {
    for path, contents in disk.files {
      if path.strip_prefix("board/") is some(name) { files.push((name, contents.utf8_lossy())) }
    }
  })

  Map.of_pairs(files.sorted())
}

// What a save of this problem, with four cards and no other options, puts in its folder.
fn pictures_for(number: Int, trump: Suit?) -> Map<Text, Text> {
  posed = maker.make(number, 4, trump)
  Map.of_pairs([
    ("problem-{number}.svg", sheets.problem_sheet(number, posed.start, posed.goal)),
    ("solution-{number}.svg", sheets.solution_sheet(number, posed)),
  ])
}

// ---- The options ----

test "--trumps gives the suit that it names" with scenarios {
  (option, sentence) = each(
    ("notrump", "There are no trumps."),
    ("spades", "Spades are trumps."),
    ("hearts", "Hearts are trumps."),
    ("diamonds", "Diamonds are trumps."),
    ("clubs", "Clubs are trumps."),
  )
  with_tool(() => {
    expect run_command("-n 3 -c 4 -t {option}").stdout.lines().has(sentence)
  })
}

test "the number chooses among all the suits and no trumps" {
  expect Set.of(List.filled_by(50, at => usual_trump(at + 1))).size == 5
}

test "a wrong option is refused" with scenarios {
  with_tool(() => {
    run = run_command(each("-c 3", "-c 9", "-c five", "-n 0", "-n -4", "-t stars", "extra"))
    expect (run.exit_code, run.stdout) == (2, "")
    expect run.stderr.starts_with("lasttricks: ")
  })
}

test "a hand that's too large is refused with the sizes that are allowed" with scenarios {
  with_tool(() => {
    run = run_command("--number 1 --cards 9")
    expect (run.exit_code, run.stdout) == (2, "")
    expect run.stderr.contains("from 4 to 8")
  })
}

// ---- The whole text ----

test "it prints the problem that was asked for, and then the solution" with scenarios {
  posed = maker.make(3, 4, :hearts)
  with_tool(() => {
    run = run_command("--number 3 --cards 4 --trumps hearts")
    expect (run.exit_code, run.stderr) == (0, "")
    expect run.stdout.contains("Hearts are trumps.")
    expect run.stdout
      == printout.problem_text(3, posed.start, posed.goal) + "\n" + printout.solution_text(posed)
  })
}

// All that some runs print, as the club gave it. A file is named for its run's options, so
// number-8_cards-6_variations.txt is from `--number 8 --cards 6 --variations`.
const printed_files = embed "printed/"

fn options_named(file: Str) -> Text {
  file.trim_suffix(".txt").split('_').map(option => "--{option.replace("-", " ")}").join(" ")
}

fn expected_text(options: Str) -> Text {
  printed_files.first_where(((file, _)) => options_named(file) == options)?.1.utf8()
    else panic("there's no such text")
}

test "each text in printed/ is all that its options print" with scenarios {
  set_time_limit(120s)
  options = each(printed_files.map(((file, _)) => options_named(file)))
  stdout = expected_text(options)
  with_tool(() => {
    expect run_command(options) == CommandResult { stdout, stderr: message_due(options, stdout) }
  })
}

test "a reader that goes away ends the tool with 141" with scenarios {
  with_tool(() => {
    process = start_command("-n 3 -c 4")
    process.close_output()
    expect process.wait_for_exit(1m) == 141
  })
}

// ---- The explanation and the legend ----

// What a run prints from the answer down to the main line.
fn solution_in(printed: Str) -> List<Str> {
  from_answer = printed.cut_text("Solution: ").1 else panic("there's no solution")
  from_answer.cut_text("\n\n").0.lines()
}

test "a card that falls under an opponent's higher one isn't called a top winner" with scenarios {
  (options, solution) = each(
    (
      "--number 146",
      """
        Lead the ♣K or ♣Q!
        South gives up the ♣Q and keeps the ♣3.
        South has to play the ♣3 under East's ♣4.
        """,
    ),
    (
      "--number 4 --out board",
      """
        Lead the ♥2!
        West is handed the lead before South has cashed a winner.
        North has to play the ♥K under West's ♥A.
        """,
    ),
    (
      "--number 114",
      """
        Lead the ♥K or ♥Q!
        South gives up the ♥Q and keeps the ♥3.
        North has to play the ♦K under West's ♦A.
        """,
    ),
    (
      "--number 463",
      """
        Lead the ♥K!
        East is handed the lead before South has cashed a winner.
        South has to play the ♠K under East's ♠A.
        North has to play the ♠Q under East's ♠A.
        """,
    ),
    (
      "--number 59 --cards 4",
      """
        Lead the ♥K or ♥Q!
        South gives up the ♥Q and keeps the ♥2.
        South has to play the ♥2 under East's ♥3.
        """,
    ),
  )
  with_tool(() => {
    run = run_command(options)
    expect run.exit_code == 0
    expect solution_in(run.stdout) == solution.lines()
  })
}

test "a winner is thrown away under partner's card, as a discard, or after a ruff" with scenarios {
  (options, solution) = each(
    (
      "--number 108",
      """
        Lead the ♥3 or ♥2!
        East is handed the lead before South has cashed a winner.
        North has to throw away the ♠Q, a top winner.
        """,
    ),
    (
      "--number 458",
      """
        Lead the ♣2!
        East is handed the lead before South has cashed a winner.
        North has to throw away the ♦K, a top winner.
        """,
    ),
    (
      "--number 177",
      """
        Lead the ♣3!
        East is handed the lead before South has cashed a winner.
        North has to throw away the ♥A, a top winner.
        """,
    ),
  )
  with_tool(() => {
    run = run_command(options)
    expect run.exit_code == 0
    expect solution_in(run.stdout) == solution.lines()
  })
}

test "the saved solution says which card the king falls under, as the text does" with scenarios {
  with_tool(() => {
    printed = run_command("--number 4 --out board").stdout
    svg = board_files()["solution-4.svg"]
    captions = captions_on(page_of(svg))
    expect captions.has("North has to play the ♥K under West's ♥A.")
    expect captions[1..4] == solution_in(printed).map(sentence => "{sentence}")
    expect blemishes_in(svg) == []
  })
}

// After the wrong lead of the ♦2, the ♣Q would also beat the goal, though by a trick less.
test "West's ♦K in No. 8 isn't said to be the only card that will do" with scenarios {
  with_tool(() => {
    printed = run_command("--number 8").stdout
    expect printed.contains("W ♦K!")
    expect printed.lines().last()
      == "! marks a play that isn't obvious, where any other would cost its side a trick."
  })
}

// ---- Making a problem again ----

test "a problem that was made at random can be made again from its number" with scenarios {
  with_tool(() => {
    first = run_command("-c 4").stdout
    number = first.lines()[0].trim_prefix("Win the Last Tricks, No. ")
    expect run_command("-c 4 -n {number}").stdout == first
  })
}

test "the sheets of No. 8 with six cards say which No. 8 they are" with scenarios {
  set_time_limit(120s)
  line = "Made with --number 8 --cards 6 --trumps notrump"
  with_tool(() => {
    printed = run_command("--number 8 --cards 6 --out board").stdout
    expect printed.lines()[..3] == ["Win the Last Tricks, No. 8", line, ""]
    expect board_files().map((_, svg) => captions_on(page_of(svg)).has(line)) == [true, true]
  })
}

test "the same three options are given, however they were typed" with scenarios {
  set_time_limit(120s)
  (typed, alike) = each(
    ("--number 8 --cards 6 --trumps notrump", "--number 8 --cards 6 --out board"),
    ("-t clubs -c 4 -n 8", "--number 8 --cards 4 --trumps clubs"),
  )
  with_tool(() => {
    expect run_command(typed) == CommandResult { stdout: expected_text(alike) }
  })
}

// The options in the one line that says how a text or a picture was made.
fn options_on(rows: [Str]) -> Text {
  [options] = rows.filter_map(row => row.strip_prefix("Made with "))
    else panic("it doesn't say how it was made, or says so twice")
  options
}

test "the options on any sheet are enough to make its problem again" (
  number: Number?,
  trumps: Trumps?,
  hint: Bool,
  variations: Bool,
) with scenarios {
  set_time_limit(120s)
  var typed = "-c 4", extras = ""
  if number is some(chosen) { typed += " -n {chosen}" }
  if trumps is some(chosen) { typed += " -t {chosen.name}" }
  if hint { extras += " --hint" }
  if variations { extras += " --variations" }
  with_tool(() => {
    first = run_command("{typed}{extras} --out board")
    saved = board_files()
    options = options_on(first.stdout.lines())
    ["--number", _, "--cards", _, "--trumps", _] =
      options.words().list() else panic("an option is left to a default")
    expect saved.size >= 2
    for _, svg in saved { expect options_on(captions_on(page_of(svg))) == options }

    expect run_command("{options}{extras} --out board") == first
    expect board_files() == saved
  })
}

// ---- The variations ----

test "--variations saves its pages too, and a save without it removes them" with scenarios {
  set_time_limit(120s)
  with_tool(() => {
    expect run_command("--number 8 --cards 6 --variations --out board").exit_code == 0
    saved = board_files()
    expect saved.keys() == [
      "problem-8.svg", "solution-8.svg", "variations-8-1.svg", "variations-8-2.svg",
      "variations-8-3.svg",
    ]
    for at in 1..=3 {
      expect captions_on(page_of(saved["variations-8-{at}.svg"])).has("page {at} of 3")
    }

    run = run_command("--number 8 --out board")
    expect run == run_command("--number 8") and run.exit_code == 0
    expect board_files().keys() == ["problem-8.svg", "solution-8.svg"]
  })
}

test "--variations doesn't change the problem's picture or the solution's" with scenarios {
  posed = maker.make(5, 4, :hearts)
  [only_page] = variation_pages.pages(5, posed, variations_of(posed)) else panic("not one page")
  var expected = pictures_for(5, :hearts)
  expected["variations-5-1.svg"] = only_page
  with_tool(() => {
    expect run_command("-n 5 -c 4 -t hearts --variations --out board").exit_code == 0
    expect board_files() == expected
  })
}

// ---- The hint ----

fn hints_in(svg: Str) -> List<Text> {
  captions_on(page_of(svg)).filter(caption => caption.starts_with("Hint"))
}

test "--hint is on the saved problem, and a save without it takes it off" with scenarios {
  set_time_limit(120s)
  hint = "Hint: don't lead a diamond."
  with_tool(() => {
    hinted = run_command("--number 4 --cards 6 --hint --out board")
    expect hinted.exit_code == 0
    expect hints_in(board_files()["problem-4.svg"]) == [hint]

    plain = run_command("--number 4 --cards 6 --out board")
    expect (plain.exit_code, plain.stdout) == (0, hinted.stdout.replace("{hint}\n", ""))
    expect hints_in(board_files()["problem-4.svg"]) == []
  })
}

test "the text and the problem's picture get the same hint, and nothing else changes"
    with scenarios {
  number = each(1..=8)
  with_tool(() => {
    plain = run_command("-n {number} -c 4 --variations --out board")
    plain_files = board_files()
    hinted = run_command("-n {number} -c 4 --variations --out board --hint")
    hinted_files = board_files()
    expect (plain.exit_code, hinted.exit_code) == (0, 0)

    [hint] =
      hints_in(hinted_files["problem-{number}.svg"]) else panic("the problem doesn't have one hint")
    expect hinted.stdout == plain.stdout.replace("Which?\n", "Which?\n{hint}\n")
    expect hinted_files.keys() == plain_files.keys()
    expect plain_files.all((name, svg) => name.starts_with("problem") or hinted_files[name] == svg)
  })
}

const no_hint = "lasttricks: no hint fits this problem, so try another number if you want one\n"

// What a run that succeeds writes to standard error.
fn message_due(options: Str, printed: Str) -> Str {
  if options.contains("--hint") and not printed.contains("Hint: ") { no_hint } else { "" }
}

// South has one suit in No. 286. In the others, crossing one off would leave only the answer.
test "with no hint to give, the text and pictures are as without the option" with scenarios {
  set_time_limit(120s)
  options = each("-n 286 -c 4", "-n 428", "-n 32", "-n 212 -c 4")
  with_tool(() => {
    plain = run_command("{options} --out board")
    plain_files = board_files()
    hinted = run_command("{options} --out board --hint")
    expect (plain.exit_code, plain.stderr) == (0, "")
    expect (hinted.exit_code, hinted.stdout, hinted.stderr) == (0, plain.stdout, no_hint)
    expect board_files() == plain_files
  })
}

// No. 1 has a hint. South has one suit in No. 286, and a hint would leave just the answer in
// No. 212.
test "a run says that no hint fits exactly when it succeeds without the hint that was asked for"
    with scenarios {
  set_time_limit(120s)
  extras = each("", "--variations --out board", "--out blocked")
  options = "-n {each(1, 212, 286)} -c 4 {each("--hint", "")} {extras}"
  with_tool(() => {
    write_file("blocked", "in the way")
    run = run_command(options)
    expect run.exit_code == if extras == "--out blocked" { 1 } else { 0 }
    if run.exit_code == 0 {
      expect run.stderr == message_due(options, run.stdout)
    } else {
      expect not run.stderr.contains("hint")
    }
  })
}

// ---- Saving ----

test "--out saves the pictures, and keeps those of other problems" with scenarios {
  with_tool(() => {
    expect run_command("-n 3 -c 4 -t notrump --out club/board").exit_code == 0
    expect run_command("-n 4 -c 4 -t notrump --out club/board").exit_code == 0
    for name, svg in pictures_for(3, none) { expect read_file("club/board/{name}") == svg }
  })
}

test "saving a number again replaces both of its pictures" with scenarios {
  with_tool(() => {
    expect run_command("-n 3 -c 4 -t notrump --out board").exit_code == 0
    expect run_command("-n 3 -c 4 -t hearts --out board").exit_code == 0
    expect board_files() == pictures_for(3, :hearts)
  })
}

test "a file in the folder's place is reported, and left as it was" with scenarios {
  with_tool(() => {
    write_file("board", "in the way\n")
    run = run_command("--number 3 --cards 4 --out board")
    expect (run.exit_code, run.stdout) == (1, "")
    expect run.stderr.starts_with("lasttricks: \"board\": ") and run.stderr.contains("folder")
    expect read_file("board") == "in the way\n"
  })
}

test "a problem isn't saved if its solution can't be" with scenarios {
  with_tool(() => {
    write_file("board/solution-3.svg/note", "a folder is in the way")
    run = run_command("-n 3 -c 4 --out board")
    expect (run.exit_code, run.stdout) == (1, "")
    expect not board_files().has("problem-3.svg")
  })
}

test "a problem that can't be replaced keeps its own solution" with scenarios {
  with_tool(() => {
    expect run_command("-n 5 -c 4 -t notrump --out board").exit_code == 0
    before = board_files()
    main_host().edit_disk((edit disk) => disk.denied.push("board/problem-5.svg"))
    run = run_command("-n 5 -c 4 -t hearts --out board")
    expect (run.exit_code, run.stdout) == (1, "")
    expect board_files() == before
  })
}

test "without room for the new pictures, the earlier ones are kept" with scenarios {
  (earlier, later) = (pictures_for(5, none), pictures_for(5, :hearts))
  room = 10_000 * each(0..=8)
  with_tool(() => {
    expect run_command("-n 5 -c 4 -t notrump --out board").exit_code == 0
    main_host().edit_disk((edit disk) => { disk.free_bytes = room })
    run = run_command("-n 5 -c 4 -t hearts --out board")
    expect (run.exit_code, board_files()) == (1, earlier)
      or (run.exit_code, board_files()) == (0, later)
    expect room != 0 or run.exit_code == 1
    expect room != 80_000 or run.exit_code == 0
  })
}

test "whatever fails, a problem in the folder has its own solution beside it" with scenarios {
  (earlier, later) = (pictures_for(5, none), pictures_for(5, :hearts))
  was_saved = each(false, true)
  with_tool(() => {
    if was_saved {
      expect run_command("-n 5 -c 4 -t notrump --out board").exit_code == 0
    }

    run = simulate(() => run_command("-n 5 -c 4 -t hearts --out board"))
    var left = board_files()
    left.retain((name, _) => not name.starts_with("."))  // It may have left drafts.
    expect not left.has("problem-5.svg") or left == earlier or left == later
    expect run.exit_code != 0 or left == later

    // Running it again finishes the job.
    expect run_command("-n 5 -c 4 -t hearts --out board").exit_code == 0
    expect board_files() == later
  })
}

test "two runs that save one number take turns" with scenarios {
  with_tool(() => {
    check_concurrent("-n 5 -c 4 -t notrump --out board", "-n 5 -c 4 -t hearts --out board")
  })
}

test "two runs take turns if only one of them saves pages" with scenarios {
  (paged, plain) = ("-n 11 -c 4 -t hearts --variations -o board", "-n 11 -c 4 -t spades -o board")
  with_tool(() => {
    if each(true, false) { check_concurrent(paged, plain) } else { check_concurrent(plain, paged) }
  })
}
