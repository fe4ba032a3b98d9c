// One attempt at a poem, as it's saved: a name, marks and chosen gaps.
import json { Json }

import ./passage
import ./sheet { Gap, Mark, Seam, Sheet, is_anchored }
import ./shift { Shift }

pub data SavedSeam is Json { from: Int, to: Int, gap: Gap }

// `marks` has one character for each cell, which is much smaller than a list of names.
pub data Draft is Json { key id: Int, name: Text, marks: Text = "", seams: List<SavedSeam> = [] }

// Whether the two have the same marks and gaps, whatever their ids and names.
pub fn Draft.is_marked_like(self, other: Draft) -> Bool {
  @marks == other.marks and @seams == other.seams
}

table sign_of(mark: Mark) -> u8 {
  :undecided => '.'
  :kept      => 'k'
  :erased    => 'x'
}

// Whether the draft has just this sheet's marks and chosen gaps, cell for cell.
pub spec fn Draft.records(self, sheet: Sheet) -> Bool {
  @marks.size == sheet.marks.size
    and (every cell, mark in sheet.marks { @marks[cell] == sign_of(mark) })
    and (every saved in @seams {
      sheet.seams.get(saved.to) == Seam { from: saved.from, gap: saved.gap }
    })
    and every to, _ in sheet.seams {
      any saved in @seams { saved.to == to }
    }
}

pub fn Draft.with_marks_of(self, sheet: Sheet) -> Draft {
  claim result.records(sheet)
  claim result.id == @id and result.name == @name

  var marks = ""
  for mark in sheet.marks { marks.push(sign_of(mark)) }
  Draft {
    ..self,
    marks,
    seams: sheet.seams.map((to, seam) => SavedSeam { from: seam.from, to, gap: seam.gap }),
  }
}

// This draft's sheet. It shares the cells of `other`, which is any sheet of the same passage.
pub fn Draft.sheet_like(self, other: Sheet) -> Sheet {
  claim result.cells == other.cells

  // A sheet that was saved comes back with every mark and gap on its own cell.
  claim every saved: Sheet {
    if @records(saved) and saved.cells.size == other.cells.size {
      result.marks == saved.marks and result.seams == saved.seams
    }
  }

  var sheet = other.blank()
  known = passage.Span { start: 0, end: min(@marks.size, sheet.marks.size) }.cells()
  sheet.paint(known.filter(cell => @marks[cell] == sign_of(:kept)), :kept)
  sheet.paint(known.filter(cell => @marks[cell] == sign_of(:erased)), :erased)

  // Each saved mark is now on its cell, which is what the gaps below are anchored to.
  prove every cell in 0..min(@marks.size, sheet.marks.size) {
    (sheet.marks[cell] is :kept) == (@marks[cell] == 'k')
      and (sheet.marks[cell] is :erased) == (@marks[cell] == 'x')
  }

  spec marks = sheet.marks
  for at, seam in @seams {
    invariant every to, set in sheet.seams {
      @seams[..at].has(SavedSeam { from: set.from, to, gap: set.gap })
    }

    invariant every done in @seams[..at] {
      if is_anchored(marks, done.to, Seam { from: done.from, gap: done.gap }) {
        sheet.seams.has(done.to)
      }
    }

    sheet.set_gap(seam.from, seam.to, seam.gap)
  }

  sheet
}

// This draft on the rejoined passage.
pub fn Draft.carried(self, shift: Shift) -> Draft {
  claim result.id == @id and result.name == @name
  claim if result.sheet_like(shift.after) returns opened {
    opened == shift.carry(@sheet_like(shift.before))
  }

  @with_marks_of(shift.carry(@sheet_like(shift.before)))
}

// Saving a sheet in a draft, and opening that from any other draft, gives the same sheet.
pub proof fn draft_comes_back(draft: Draft, sheet: Sheet, other: Sheet) {
  claim if other.cells == sheet.cells { draft.with_marks_of(sheet).sheet_like(other) == sheet }
}
