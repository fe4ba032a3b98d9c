// Shows the finished page beside its poem, and offers both to take away.
import browser
import icons { Icon }
import widgets/dialog

import ../export/canvas
import ../export/picture { Picture }
import ../state/desk
import ../state/dialogs
import ../state/exporting

pub view ExportDialog() {
  live finished = Picture(desk.sheet, desk.layout, desk.source, exporting.options)

  task repaint {
    restart on @finished

    await next_draw()
    canvas.paint(document.element("canvas#finished"), @finished)
  }

  <dialog.Dialog class="export" aria-labelledby="export-heading" on.close={dialogs.close()}>
    <header>
      <h2 id="export-heading">"The finished page"</h2>
      <button class="ghost icon" aria-label="Close" on.click={dialogs.close()}>
        <Icon name={icons.x}/>
      </button>
    </header>
    <div class="halves">
      <div class="proof">
        <canvas id="finished" role="img" aria-label="The blackened page"></canvas>
      </div>
      <div class="choices">
        <PageChoices finished={@finished}/>
        <PoemChoices/>
      </div>
    </div>
  </dialog.Dialog>
}

view PageChoices(finished: Picture) {
  <section class="panel">
    <h3>"The page"</h3>
    <label>
      <input
        type="checkbox"
        checked={exporting.options.blacks_out_rest}
        on.change={exporting.set_blacks_out_rest(checked)}
      />
      "Black out what’s undecided"
    </label>
    <label>
      <input
        type="checkbox"
        checked={exporting.options.has_thread}
        on.change={exporting.set_has_thread(checked)}
      />
      "Thread the words together"
    </label>
    <div class="row">
      <button class="primary" on.click={exporting.save_png(document.element("canvas#finished"))}>
        "Save PNG"
      </button>
      <button on.click={exporting.save_svg(finished)}>"Save SVG"</button>
    </div>
  </section>
}

view PoemChoices() {
  <section class="panel">
    <h3>"The poem"</h3>
    if exporting.verse.is_empty() {
      <p class="hint">"Nothing is kept yet, so there’s no poem to save."</p>
    } else {
      <p class="verse">{exporting.verse}</p>
      <div class="row">
        <button on.click={exporting.copy_poem()}>"Copy text"</button>
        <button on.click={exporting.save_text()}>"Save text"</button>
      </div>
    }
  </section>
}
