// The draft that the open one is being compared with, and its lines.
import ../rules/draft { Draft }
import ../rules/line { Line }
import ./desk

pub live others = desk.drafts.all.filter(other => other.id != desk.drafts.open_id)
pub live draft: Draft? = @others.first_where(other => some(other.id) == desk.compared_id)

// This doesn't change with the open draft's marks, so brushing doesn't redo what follows from it.
live blank = desk.sheet.blank()

live sheet = if @draft is some(draft) { draft.sheet_like(@blank) } else { @blank }
pub live kept = @sheet.cells_marked(:kept)
pub live lines = line.lines(@sheet)
