// The page that's being worked on.
import ../rules/layout { Layout, Width, max_width, min_width }
import ../samples/samples

pub var sheet = samples.begun()
pub var source = samples.Sample.moby_dick.source()
pub var width: Width = 56

live cells = @sheet.cells
pub live layout = Layout(@cells, @width)

pub fn set_width(columns: Int) { @width = columns.clamp(min_width, max_width) }
