import ../rules/helpers { Sketch, sketched }
import ../rules/layout { Layout, Spot, Width }
import ./picture { Options }

// These read a file back by the grid's own sizes: a margin of 40, and cells of 12 by 28.
fn spot_of(x: Int, y: Int) -> Spot { Spot { row: (y - 40) / 28, column: (x - 40) / 12 } }

fn attribute(tag: Str, name: Str) -> Str {
  (tag.cut_text(" {name}=\"").1 else panic("it has no {name}")).cut('"').0
}

fn number(digits: Str) -> Int {
  digits.cut('.').0.to_int() else panic("{digits} isn't a number")
}

// Each letter in the file, with its spot and whether it's bold.
fn letters_in(file: Str) -> List<(Text, Spot, Bool)> {
  file.split_text("<text").list()[1..].map(tag => {
    spot = spot_of(number(attribute(tag, "x")), number(attribute(tag, "y")))
    glyph: Text = (tag.cut('>').1 else "").cut('<').0
    (glyph, spot, attribute(tag, "font-weight") == "700")
  })
}

// Whether the middle of a spot is within the bounds of one of the ink's strokes.
fn is_inked(file: Str, spot: Spot) -> Bool {
  (x, y) = (46 + 12 * spot.column, 54 + 28 * spot.row)
  for stroke in attribute(file, "d").split('Z') {
    numbers =
      stroke.replace("M", " ").replace("L", " ").replace("Q", " ").words().list().map(number)
    points = numbers.chunks(2).list()
    is_across = points.any(point => point[0] < x) and points.any(point => point[0] > x)
    if is_across and points.any(point => point[1] < y) and points.any(point => point[1] > y) {
      return true
    }
  }

  false
}

test "at any width, the file has each letter that shows at its spot, and ink over just the rest" (
  sketches: List<Sketch>,
  width: Width,
  options: Options,
) {
  // The sketches come three times, so that even a few of them fill more than a row.
  sheet = sketched(sketches + sketches + sketches)
  layout = Layout(sheet.cells, width)
  file = text(Picture(sheet, layout, "", options))
  var wanted = List<(Text, Spot, Bool)>()
  for cell, mark in sheet.marks {
    shows = mark is :kept or (mark is :undecided and not options.blacks_out_rest)
    if shows {
      wanted.push((sheet.cells[cell].glyph, layout.spots[cell], mark is :kept))
    }

    expect is_inked(file, layout.spots[cell]) != shows
  }

  expect letters_in(file) == wanted
}
