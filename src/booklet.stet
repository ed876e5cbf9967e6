// The HTML file that a browser prints. Each of its pages is an SVG picture as large as the paper.
import markup
import ./counting { SheetList }
import ./geometry { in_mm, mm }
import ./list_pages
import ./marks { Mark }
import ./plan { Plan }
import ./sheet_map
import ./sheet_page
import ./sheets { Grid }

// In millimeters. Nothing is drawn this near the paper's edge.
const margin = 10

// The sheets that are `left_out` get no page and no list.
pub fn html(plan: Plan, grid: Grid, lists: [SheetList], marks: [Mark], left_out: [Int]) -> Text {
  saved = List.filled_by(grid.count(), sheet => sheet).filter(sheet => not left_out.has(sheet))
  cuts = saved.map(sheet => sheet_page.draw(plan, grid, marks, left_out, sheet))

  // The other pages use as much of the paper as a sheet does.
  (width, height) = (grid.across.window / mm, grid.down.window / mm + sheet_page.footer_height)
  (map, map_bottom) = sheet_map.draw(plan.shape, grid, left_out, width, height)
  var listed = list_pages.draw(plan.stock, lists, left_out, width, height, map_bottom)
  listed[0].insert(0, map)
  pages = (cuts + listed.map(parts => Html.join(parts))).map(content => page_of(content, grid))

  // A page with no margin of its own leaves the browser no room for its headers and footers. A
  // section is a little smaller than the paper, whose size a browser rounds, so that it's never
  // shrunk to fit or followed by a blank page.
  document: Html = """
    <!doctype html>
    <html lang="en">
    <head>
    <meta charset="utf-8">
    <title>Gluing plan, on sheets</title>
    {paper_style(grid)}
    <style>
    @page \{ margin: 0 }
    body \{ margin: 0 }
    section \{ width: fit-content; overflow: hidden; break-inside: avoid }
    section + section \{ break-before: page }
    section > svg \{ display: block; margin: 0 -2mm -2mm 0 }
    @media screen \{ body \{ background: #ccc } section \{ margin: 5mm auto; background: white } }
    </style>
    </head>
    <body>
    {pages}</body>
    </html>

    """
  document.xml()
}

fn paper_style(grid: Grid) -> Html {
  match (grid.size, grid.way) {
    (:a4, :upright) => "<style>@page \{ size: A4 portrait }</style>"
    (:a4, :sideways) => "<style>@page \{ size: A4 landscape }</style>"
    (:letter, :upright) => "<style>@page \{ size: letter portrait }</style>"
    (:letter, :sideways) => "<style>@page \{ size: letter landscape }</style>"
  }
}

// The content's 0, 0 is the margin's inner corner.
fn page_of(content: Html, grid: Grid) -> Html {
  (short, long) = (in_mm(grid.size.short_side), in_mm(grid.size.long_side))
  (width, height) = if grid.way == :upright { (short, long) } else { (long, short) }
  """
    <section><svg xmlns="http://www.w3.org/2000/svg" width="{width}mm" height="{height}mm" viewBox="{-margin} {-margin} {width} {height}" font-family="sans-serif">
    {content}
    </svg></section>

    """
}
