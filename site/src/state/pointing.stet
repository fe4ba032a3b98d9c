// What the poet is pointing at, or has the focus on. It's lit on the page in place of her wish.

// A listed word, or a compared line, which is known by its first cell.
pub type Target = word(Text) | line(Int)

pub var target: Target? = none

pub fn point_at(other: Target?) { @target = other }
