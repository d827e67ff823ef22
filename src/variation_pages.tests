import ./blemishes { blemishes_in }
import ./cards { Suit }
import ./deals { longest_problem, problem_with_long_key }
import ./helpers { deal_of, random_problem }
import ./page { Page, page_of }
import ./picture_checks { check_legend, check_table }
import ./printout
import ./reader { DrawnGrid, captions_on, grid_sizes_on, grids_on }
import ./variations { variations_of }

// Writes a grid out as the text would have it. The arrow says who led, and the shading who won.
fn grid_text(grid: DrawnGrid) -> Text {
  var text = "{grid.heading}\n"
  for at, row in grid.rows {
    [leader] = row.filter(cell => cell.has_arrow) else panic("a trick hasn't one leader")
    [winner] = row.filter(cell => cell.shade is not none) else panic("a trick hasn't one winner")
    side = if winner.column is "North" | "South" { "North or South" } else { "East or West" }
    expect winner.shade == "won by {side}"

    first = row.find(leader) else panic("the leader is in the row")
    text += "  {at + 1}. "
    for cell in row[first..] + row[..first] {
      mark = if cell.is_marked { "!" } else { "" }
      text += "{cell.column.first_bytes(1)} {cell.card}{mark}".pad_end(9)
    }

    text += "{winner.column} wins\n"
  }

  text
}

// The rows between the closing list's heading and the legend.
fn list_on(drawn: Page) -> List<Text> {
  captions = captions_on(drawn)
  start = captions.find("It makes no difference if:") else return []
  end = captions.find("led") else panic("there's no legend")
  copy captions[start + 1..end]
}

// Writes out all that the pages say about the other defenses, in the order that they say it.
fn section_on(drawn: [Page]) -> Text {
  [title] = captions_on(drawn[0]).filter(words => words.contains("the winning lead"))
    else panic("the section hasn't one title")
  var text = "{title}\n", is_listing = false
  for each in drawn {
    for grid in grids_on(each) { text += "\n{grid_text(grid)}" }
    for row in list_on(each) {
      if not is_listing { text += "\nIt makes no difference if:\n" }
      is_listing = true
      text += "  {row}\n"
    }
  }

  text
}

// What every page has, whichever defenses are on it.
fn check_page(svg: Str, posed: Problem, count: Str) {
  expect blemishes_in(svg) == []

  drawn = page_of(svg)
  expect (drawn.area.width(), drawn.area.height()) == (840.0, 1188.0)

  captions = captions_on(drawn)
  expect captions[..2] == ["Win the Last Tricks, No. {Int.max_value()}: the variations", count]
  expect captions.join(" ").contains("{wording.answer(posed)} {wording.trumps(posed.start)} ")

  check_table(drawn, posed.start, posed.key)
  check_legend(svg, has_frames: true)

  // That's the size of a wrong lead's grid, and of its heading.
  expect grid_sizes_on(drawn).all(size => size == (240, 15))
}

// Returns the number of pages.
fn check_pages(posed: Problem, found: Variations) -> Int {
  svgs = pages(Int.max_value(), posed, found)
  for at, svg in svgs { check_page(svg, posed, "page {at + 1} of {svgs.size}") }

  drawn = svgs.map(svg => page_of(svg))
  (before, some(note)) = printout.solution_text(posed).cut_text("\n! marks") else panic("no note")
  expect printout.solution_text(posed, found) == "{before}\n{section_on(drawn)}\n! marks{note}"

  // Only the first card that differs from the main line is framed.
  for at, grid in drawn.flat_map(each => grids_on(each)) {
    plays = found.different[at].plays
    changed = plays.first_where(each => not posed.main_line.plays.has(each))
    expect grid.rows.flat_map(row => row.filter(cell => cell.is_framed)).map(cell => cell.card)
      == [changed?.card else panic("the line is the main line")]
  }

  drawn.size
}

test "the pages say what the text does, and all of it can be read" (seed: u32, trump: Suit?) {
  posed = random_problem(seed, 4, trump)
  _ = check_pages(posed, variations_of(posed))
}

test "eight cards take several pages, and none is longer" {
  posed = longest_problem()
  expect check_pages(posed, variations_of(posed)) > 1
}

test "a problem with no other defenses has a page that says so" {
  // This is No. 246.
  posed = problem.pose(
    deal_of("HQ DA D3 CQ C2 / SK SQ H2 D2 CK / SA S2 HK H3 C3 / S3 HA DK DQ CA", :clubs)
  )
  expect variations_of(posed) == Variations { different: [], indifferent: [] }
  expect check_pages(posed, variations_of(posed)) == 1
}

test "a long run of equals fits, as the lead, in a heading and in the closing list" {
  posed = problem_with_long_key()
  _ = check_pages(posed, variations_of(posed))

  // East has seven equal hearts, and throws a club on the first trick.
  other = problem.pose(
    deal_of(
      "S8 S7 S6 S5 S4 S3 S2 H2 / SK SJ D2 D3 D4 D5 D6 D7 / SA SQ C3 C4 C5 C6 C7 C8 / HA HK HQ HJ HT H9 H8 C2"
    )
  )
  found = variations_of(other)
  long = (found.different + found.indifferent).filter(
    line => wording.other_defense(line).contains("♥A, ♥K, ♥Q, ♥J, ♥10, ♥9 or ♥8")
  )
  expect not long.is_empty()
  _ = check_pages(other, Variations { different: long, indifferent: long })
}

// Two defenders with eight cards can have 56 other defenses at most.
test "a closing list of any length gets the pages that it needs" {
  posed = random_problem(1, 4, none)
  found = variations_of(posed)
  line = (found.different + found.indifferent)[0]
  (grids, rows) = each((0, 1), (0, 25), (0, 26), (0, 56), (9, 1), (9, 2), (9, 3), (10, 18))
  _ = check_pages(posed, Variations {
    different: List.filled(grids, line),
    indifferent: List.filled(rows, line),
  })
}
