import ./page { page_of }
import ./paper { page_height, sheet }

test "no letter is wider in DejaVu Serif than is allowed for" {
  is_bold = each(false, true)
  for letter in "ABCDEFGHIJKLMNOPQRSTUVWXYZabcdefghijklmnopqrstuvwxyz0123456789 .,:'!?-♠♥♦♣".chars {
    svg = sheet("", "", page_height, [label("{letter}", 0, 0, Style { size: 100, is_bold })])
    drawn = page_of(svg, :dejavu).marks[1]
    expect drawn.words() == "{letter}" and drawn.area.width() <= F64(text_width("{letter}", 100))
  }
}
