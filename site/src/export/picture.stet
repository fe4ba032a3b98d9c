// The finished page, as plain shapes for a canvas or an SVG file to draw.
import unicode

import ../rules/drawing
import ../rules/layout { Layout }
import ../rules/sheet { Sheet }

// A file can't read the style sheet, so these repeat its colors and fonts.
pub const paper_color = "#faf4e6"
pub const ink_color = "#1a1714"
pub const faded_color = "#6b6154"
pub const thread_color = "#d9553b"
pub const letter_font = "'Courier Prime', Menlo, Consolas, 'Liberation Mono', monospace"
pub const caption_font = "Palatino, Georgia, 'Liberation Serif', serif"

const caption_room = 24
const largest_caption = 15

pub data Options { blacks_out_rest: Bool = true, has_thread: Bool = true }

pub data Glyph { text: Text, x: Int, y: Int, size: Int, is_kept: Bool }

// Its `x` is the right end of the text.
pub data Caption { text: Text, x: Int, y: Int, size: Int }

// `ink` and `thread` are SVG paths. Erased letters are left out, and not just covered, so that
// nobody can lift the ink off a file.
pub data Picture {
  width: Int,
  height: Int,
  ink: Text,
  thread: Text,
  glyphs: List<Glyph>,
  caption: Caption?,
}

pub fn Picture.new(take sheet: Sheet, layout: Layout, source: Str, options: Options) -> Picture {
  if options.blacks_out_rest { sheet.black_out() }
  (width, height) = (drawing.page_width(layout), drawing.page_height(layout))
  kept = drawing.word_runs(layout, sheet.cells_marked(:kept))
  Picture {
    width,
    height: if source.is_empty() { height } else { height + caption_room },
    ink: drawing.ink(drawing.line_runs(layout, sheet.cells_marked(:erased))),
    thread: if options.has_thread { drawing.thread(kept) } else { "" },
    glyphs: glyphs_left(sheet, layout),
    caption: if source.is_empty() { none } else { caption_of(source, width, height) },
  }
}

fn glyphs_left(sheet: Sheet, layout: Layout) -> List<Glyph> {
  var glyphs = List<Glyph>()
  for i, cell in sheet.cells {
    if sheet.marks[i] is :erased { continue }
    glyphs.push(Glyph {
      text: cell.glyph,
      x: drawing.letter_x(layout.spots[i]),
      y: drawing.letter_y(layout.spots[i]),
      size: if cell.is_wide() { drawing.wide_font_size } else { drawing.font_size },
      is_kept: sheet.is_kept(i),
    })
  }

  glyphs
}

// A long source is set smaller, taking a letter to be half as wide as it's tall.
fn caption_of(source: Str, width: Int, height: Int) -> Caption {
  room = width - 2 * drawing.margin
  size = min(largest_caption, 2 * room / max(1, unicode.display_width(source)))
  Caption { text: source, x: width - drawing.margin, y: height - 6, size }
}
