// The size of a page, and the SVG file that holds one.
import markup
import ./drawing { cream, faint_ink, ink }
import ./typesetting { Style, label }

pub const page_width = 840
pub const page_height = 1188  // A4's proportions
pub const margin = 40
pub const content_width = page_width - 2 * margin

// A printed picture is given one sheet, whatever its size, and the viewBox keeps its proportions.
const fit_to_paper: Html = `<style>@media print { svg { width: 100vw; height: 100vh } }</style>`

// A whole SVG file, with `made_with` in small print in its bottom margin.
pub fn sheet(title: Str, made_with: Str, height: Int, parts: List<Html>) -> Text {
  small = Style { size: 13, color: faint_ink, anchor: :center }
  page: Html = """
    <svg xmlns="http://www.w3.org/2000/svg" viewBox="0 0 {page_width} {height}" width="{page_width}" height="{height}" font-family="'Times New Roman', 'Liberation Serif', serif" fill="{ink}">
    <title>{title}</title>
    {fit_to_paper}
    <rect width="{page_width}" height="{height}" fill="{cream}"/>
    {parts}{label(made_with, page_width / 2, height - 22, small)}
    </svg>

    """
  page.xml()
}
