// Writes a picture as an SVG file.
import markup

import ./picture { Caption, Glyph, Picture }

pub fn text(page: Picture) -> Text {
  letters: List<Html> = page.glyphs.map(letter)
  caption: Html = if page.caption is some(found) { credit(found) } else { "" }
  file: Html = """
    <svg xmlns="http://www.w3.org/2000/svg" width="{page.width}" height="{page.height}" viewBox="0 0 {page.width} {page.height}">
    <rect width="{page.width}" height="{page.height}" fill="{picture.paper_color}"/>
    <path d="{page.ink}" fill="{picture.ink_color}"/>
    <g font-family="{picture.letter_font}" text-anchor="middle">{letters}</g>
    <path d="{page.thread}" fill="none" stroke="{picture.thread_color}" stroke-width="1.8" stroke-linecap="round"/>
    {caption}
    </svg>
    """

  file.xml()
}

fn letter(glyph: Glyph) -> Html {
  Glyph { text: shown, x, y, size, is_kept } = glyph
  (color, weight) = if is_kept { (picture.ink_color, 700) } else { (picture.faded_color, 400) }
  """
    <text x="{x}" y="{y}" font-size="{size}" font-weight="{weight}" fill="{color}">{shown}</text>
    """
}

fn credit(caption: Caption) -> Html {
  Caption { text: shown, x, y, size } = caption
  """
    <text x="{x}" y="{y}" font-size="{size}" font-family="{picture.caption_font}" font-style="italic" text-anchor="end" fill="{picture.faded_color}">{shown}</text>
    """
}
