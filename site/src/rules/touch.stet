// Tells what a finger or a pen is doing from the way that it sets off. The browser decides the same
// thing for itself, but a busy page may not be told until the touch is over.

// A browser scrolls if a touch isn't more sideways as it passes a distance of the browser's own.
// That's about 8 pixels on a phone, and 15 in Chromium on a desktop.
const tap_distance = 8.0
const settled_distance = 16.0

// How far a touch is from where it landed, in the screen's pixels.
pub data Offset { x: F64, y: F64 }

fn Offset.distance(self) -> F64 { (@x * @x + @y * @y).sqrt() }

fn Offset.is_sideways(self) -> Bool { @x.abs() > @y.abs() }

pub type Intent = tap | drag | scroll

// `path` has each place that the touch has moved to so far.
pub fn intent_of(path: [Offset]) -> Intent {
  claim (result is :tap) == path.all(offset => offset.distance() <= 8.0)

  // Whichever distance the browser goes by, a touch that it scrolls with never paints.
  claim every limit: F64 {
    every i in 0..path.size {
      if 8.0 <= limit < 16.0 and is_first_beyond(path, i, limit) and not path[i].is_sideways() {
        result is :scroll
      }
    }
  }

  // One that keeps sideways until it's 16 pixels away paints, wherever it goes next.
  claim if result is :scroll {
    any i in 0..path.size {
      not (path[i].distance() <= 8.0 or path[i].is_sideways())
        and not path[..i].any(before => before.distance() >= 16.0)
    }
  }

  var intent = Intent.tap
  for offset in path {
    if offset.distance() <= tap_distance { continue }
    if not offset.is_sideways() { return :scroll }
    if offset.distance() >= settled_distance { return :drag }
    intent = :drag
  }

  intent
}

spec fn is_first_beyond(path: [Offset], at: Int, limit: F64) -> Bool {
  require 0 <= at < path.size

  path[at].distance() > limit and (every before in 0..at { path[before].distance() <= limit })
}
