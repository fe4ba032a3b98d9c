// Paints a picture on a canvas, from which the browser makes a PNG.
import browser

import ./picture { Picture }

// A larger canvas than this comes out blank in some browsers.
const longest_side = 16_000.0
const most_pixels = 16_000_000.0

pub fn paint(canvas: HTMLCanvasElement, page: Picture) {
  scale = scale_for(page)
  canvas.width = (F64(page.width) * scale).to_int_clamped(1, 16_000)
  canvas.height = (F64(page.height) * scale).to_int_clamped(1, 16_000)
  pen = canvas.get_context("2d") else return
  pen.scale(scale, scale)
  pen.fill_style = picture.paper_color
  pen.fill_rect(0, 0, page.width, page.height)
  pen.fill_style = picture.ink_color
  pen.fill(Path2D(page.ink))
  write_letters(pen, page)
  pen.stroke_style = picture.thread_color
  pen.line_width = 1.8
  pen.line_cap = :round
  pen.stroke(Path2D(page.thread))
  write_caption(pen, page)
}

fn scale_for(page: Picture) -> F64 {
  (width, height) = (F64(page.width), F64(page.height))
  min(2.0, min(longest_side / height, (most_pixels / (width * height)).sqrt()))
}

fn write_letters(pen: CanvasRenderingContext2D, page: Picture) {
  pen.text_align = :center
  for glyph in page.glyphs {
    pen.font = "{if glyph.is_kept { 700 } else { 400 }} {glyph.size}px {picture.letter_font}"
    pen.fill_style = if glyph.is_kept { picture.ink_color } else { picture.faded_color }
    pen.fill_text(glyph.text, glyph.x, glyph.y)
  }
}

fn write_caption(pen: CanvasRenderingContext2D, page: Picture) {
  caption = page.caption else return
  pen.text_align = :right
  pen.font = "italic {caption.size}px {picture.caption_font}"
  pen.fill_style = picture.faded_color
  pen.fill_text(caption.text, caption.x, caption.y)
}
