// The draft that the open one is being compared with, and its lines.
import ../rules/draft { Draft }
import ../rules/line { Line, Room, Verdict }
import ../rules/sheet { Sheet }
import ./desk
import ./pointing

pub live others = desk.drafts.all.filter(other => other.id != desk.drafts.open_id)
pub live draft: Draft? = @others.first_where(other => some(other.id) == desk.compared_id)

// This doesn't change with the open draft's marks, so brushing doesn't redo what follows from it.
live blank = desk.sheet.blank()

pub live sheet = if @draft is some(draft) { draft.sheet_like(@blank) } else { @blank }
pub live kept = @sheet.cells_marked(:kept)
pub live lines = line.lines(@sheet)

// One for each line.
pub live verdicts = verdicts_on(@lines, @sheet, desk.sheet)

pub live lit =
  @lines.first_where(other => pointing.target == some(:line(other.first)))?.cells(@sheet)

pub fn start(id: Int) {
  pointing.point_at(none)
  desk.compare_with(id)
}

pub fn stop() { desk.compare_with(none) }

pub fn take_line(taken: Line) { desk.take_line(taken, @sheet) }

fn verdicts_on(all: [Line], source: Sheet, taking: Sheet) -> List<Verdict> {
  room = Room(taking)
  all.map(other => room.verdict(other, source))
}
