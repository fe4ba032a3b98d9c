// The controls above the page.
import icons { Icon }
import widgets/floating
import widgets/menus

import ../rules/brush { Reach }
import ../rules/layout { max_width, min_width }
import ../rules/sheet { Mark }
import ../state/brushing
import ../state/desk
import ../state/dialogs
import ../state/undoing

pub view Toolbar() {
  <div class="toolbar">
    <div class="segmented" role="group" aria-label="Brush">
      <MarkButton mark={:kept} label="Keep" keys="K"/>
      <MarkButton mark={:erased} label="Erase" keys="E"/>
      <MarkButton mark={:undecided} label="Undecide" keys="U"/>
    </div>
    <div class="segmented" role="group" aria-label="Brush size">
      <ReachButton reach={:letter} label="Letter" tip="A letter at a time" keys="1"/>
      <ReachButton reach={:word} label="Word" tip="A word at a time" keys="2"/>
      <ReachButton
        reach={:line}
        label="Line"
        tip="A line at a time. It erases round kept letters"
        keys="3"
      />
    </div>
    <div class="tools">
      <button
        class="ghost icon"
        aria-label="Undo"
        data-tip="Undo"
        disabled={not undoing.can_undo}
        on.click={desk.take_back()}
      >
        <Icon name={icons.undo_2}/>
      </button>
      <button
        class="ghost icon"
        aria-label="Redo"
        data-tip="Redo"
        disabled={not undoing.can_redo}
        on.click={desk.do_again()}
      >
        <Icon name={icons.redo_2}/>
      </button>
      <PageMenu/>
    </div>
  </div>
}

view MarkButton(mark: Mark, label: Str, keys: Str) {
  <button
    aria-pressed={brushing.brush.mark == mark}
    data-tip="{label} what you brush"
    data-tip-keys={keys}
    on.click={brushing.choose_mark(mark)}
  >
    <span class="swatch {mark.name}"></span>
    {label}
  </button>
}

view ReachButton(reach: Reach, label: Str, tip: Str, keys: Str) {
  <button
    aria-pressed={brushing.brush.reach == reach}
    data-tip={tip}
    data-tip-keys={keys}
    on.click={brushing.choose_reach(reach)}
  >
    {label}
  </button>
}

view PageMenu() {
  live marks = desk.sheet.marks

  <menus.Popover
    class="ghost"
    popup_label="The whole page"
    placement={floating.Placement { align: :end }}
  >
    view label() { <Icon name={icons.sliders_horizontal}/> "Page" }
    <div class="page-menu">
      <WidthSlider/>
      <button
        disabled={not @marks.has(:undecided)}
        on.click={
          desk.black_out()
          menus.close_popover()
        }
      >
        "Erase all that’s undecided"
      </button>
      <button
        disabled={@marks.all(mark => mark is :undecided)}
        on.click={
          desk.clear_marks()
          menus.close_popover()
        }
      >
        "Clear every mark"
      </button>
      <button
        disabled={desk.broken_words.is_empty()}
        on.click={
          menus.close_popover()
          dialogs.show(:rejoin)
        }
      >
        "Rejoin broken words"
      </button>
    </div>
  </menus.Popover>
}

view WidthSlider() {
  <label class="width">
    <span>"Width"</span>
    <input
      type="range"
      aria-label="Page width"
      min={min_width}
      max={max_width}
      value={Int(desk.width)}
      on.input={desk.set_width(value)}
    />
    <span class="number">{desk.width}</span>
  </label>
}
