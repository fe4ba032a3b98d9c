// The controls above the page.
import ../rules/layout { max_width, min_width }
import ../state/desk

pub view Toolbar() {
  <div class="toolbar">
    <WidthSlider/>
  </div>
}

view WidthSlider() {
  <label class="width">
    <span>"Width"</span>
    <input
      type="range"
      aria-label="Page width"
      min={min_width}
      max={max_width}
      value={Int(desk.width)}
      on.input={desk.set_width(value)}
    />
    <span class="number">{desk.width}</span>
  </label>
}
