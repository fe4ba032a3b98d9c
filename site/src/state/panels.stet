// A wide window shows all three panels at once, and a narrower one shows them as tabs.
const wide_window = "(min-width: 1120px)"

pub table Panel | title: Str {
  poem          | "Poem"
  wish          | "Wish"
  words         | "Words"
}

pub var is_wide = Window.matches_media(wide_window)
pub var shown = Panel.poem

task follow_window {
  loop {
    await Window.wait_for(["resize"])
    @is_wide = Window.matches_media(wide_window)
  }
}

pub fn show(panel: Panel) { @shown = panel }
