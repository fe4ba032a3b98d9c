// The finished page, as plain shapes for a canvas or an SVG file to draw.
import unicode

import ../rules/drawing
import ../rules/layout { Layout }
import ../rules/sheet { Mark, Sheet }

// A file can't read the style sheet, so these repeat its colors and fonts.
pub const paper_color = "#faf4e6"
pub const ink_color = "#1a1714"
pub const faded_color = "#6b6154"
pub const thread_color = "#d9553b"
pub const letter_font = "'Courier Prime', Menlo, Consolas, 'Liberation Mono', monospace"
pub const caption_font = "Palatino, Georgia, 'Liberation Serif', serif"

const caption_room = 24
const largest_caption = 15

pub data Options { blacks_out_rest: Bool = true, has_thread: Bool = true }

pub data Glyph { text: Text, x: Int, y: Int, size: Int, is_kept: Bool }

// Its `x` is the right end of the text.
pub data Caption { text: Text, x: Int, y: Int, size: Int }

// `ink` and `thread` are SVG paths. Erased letters are left out, and not just covered, so that
// nobody can lift the ink off a file.
pub data Picture {
  width: Int,
  height: Int,
  ink: Text,
  thread: Text,
  glyphs: List<Glyph>,
  caption: Caption?,
}

pub fn Picture.new(take sheet: Sheet, layout: Layout, source: Str, options: Options) -> Picture {
  require layout.spots.size == sheet.marks.size

  // It has each letter that shows just once, at its own spot, and no other letter.
  claim are_glyphs_of(result.glyphs, shown_cells(old sheet, options), old sheet, layout)
  claim every glyph in result.glyphs { 0 < glyph.x < result.width and 0 < glyph.y < result.height }
  claim are_in_order(result.glyphs)

  if options.blacks_out_rest { sheet.black_out() }
  (width, height) = (drawing.page_width(layout), drawing.page_height(layout))
  kept = drawing.word_runs(layout, sheet.cells_marked(:kept))
  Picture {
    width,
    height: if source.is_empty() { height } else { height + caption_room },
    ink: drawing.ink(drawing.line_runs(layout, sheet.cells_marked(:erased))),
    thread: if options.has_thread { drawing.thread(kept) } else { "" },
    glyphs: glyphs_left(sheet, layout),
    caption: if source.is_empty() { none } else { caption_of(source, width, height) },
  }
}

// A kept cell always shows, and an erased one never does.
spec fn shown_cells(sheet: Sheet, options: Options) -> [Int] {
  range_list(0, sheet.marks.size).filter(cell => {
    mark = sheet.marks[cell]
    mark == Mark.kept or (mark == Mark.undecided and not options.blacks_out_rest)
  })
}

spec fn are_glyphs_of(glyphs: [Glyph], cells: [Int], sheet: Sheet, layout: Layout) -> Bool {
  glyphs.size == cells.size and every i, cell in cells {
    0 <= cell < sheet.marks.size
      and cell < layout.spots.size
      and glyphs[i].text == sheet.cells[cell].glyph
      and glyphs[i].is_kept == sheet.is_kept(cell)
      and drawing.is_inside(glyphs[i].x, glyphs[i].y, layout.spots[cell])
  }
}

// They read as the passage does, from left to right and then down.
spec fn are_in_order(glyphs: [Glyph]) -> Bool {
  every later in 0..glyphs.size {
    every earlier in 0..later {
      (first, second) = (glyphs[earlier], glyphs[later])
      first.y < second.y or (first.y == second.y and first.x < second.x)
    }
  }
}

fn glyphs_left(sheet: Sheet, layout: Layout) -> List<Glyph> {
  require layout.spots.size == sheet.marks.size
  claim are_glyphs_of(
    result,
    range_list(0, sheet.marks.size).filter(cell => sheet.marks[cell] != Mark.erased),
    sheet,
    layout,
  )
  claim are_in_order(result)

  var glyphs = List<Glyph>()
  for i, cell in sheet.cells {
    if sheet.marks[i] is :erased { continue }
    glyphs.push(Glyph {
      text: cell.glyph,
      x: drawing.letter_x(layout.spots[i]),
      y: drawing.letter_y(layout.spots[i]),
      size: if cell.is_wide() { drawing.wide_font_size } else { drawing.font_size },
      is_kept: sheet.is_kept(i),
    })
  }

  glyphs
}

// A long source is set smaller, taking a letter to be half as wide as it's tall.
fn caption_of(source: Str, width: Int, height: Int) -> Caption {
  room = width - 2 * drawing.margin
  size = min(largest_caption, 2 * room / max(1, unicode.display_width(source)))
  Caption { text: source, x: width - drawing.margin, y: height - 6, size }
}
