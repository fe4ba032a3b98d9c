import icons { Icon }
import widgets/dialog
import widgets/toasts
import widgets/tooltips

import ./state/brushing
import ./state/commands
import ./state/dialogs
import ./state/pages
import ./views/drafts_dialog { DraftsDialog }
import ./views/export_dialog { ExportDialog }
import ./views/help_dialog { HelpDialog }
import ./views/new_page_dialog { NewPageDialog }
import ./views/panels { Panels }
import ./views/paper { Paper }
import ./views/rejoin_dialog { RejoinDialog }
import ./views/shelf_dialog { ShelfDialog }
import ./views/toolbar { Toolbar }

view Page() {
  <div class="app" on.keydown={commands.hear(event)} on.paste={pages.hear_paste(event)}>
    <Masthead/>
    <main class="desk">
      <Toolbar/>
      <div id="blotter" class="blotter" on.scroll={brushing.hear_scroll()}><Paper/></div>
    </main>
    <Panels/>
    match dialogs.open {
      some(:new_page) => <NewPageDialog/>
      some(:shelf) => <ShelfDialog/>
      some(:drafts) => <DraftsDialog/>
      some(:rejoin) => <RejoinDialog/>
      some(:export_page) => <ExportDialog/>
      some(:help) => <HelpDialog/>
      none => {}
    }
    <dialog.ConfirmDialog/>
    <toasts.ToastList/>
    <tooltips.Tooltips/>
  </div>
}

view Masthead() {
  <header class="masthead">
    <h1>"Erasure " <span class="struck">"Poem"</span> " Brush"</h1>
    <p class="tagline">"Brush away a page of prose until a poem is left."</p>
    <button
      class="ghost icon"
      aria-label="How it works"
      data-tip="How it works"
      on.click={dialogs.show(:help)}
    >
      <Icon name={icons.circle_question_mark}/>
    </button>
    <button class="ghost" aria-label="New page" on.click={dialogs.show(:new_page)}>
      <Icon name={icons.file_plus}/><span class="wide-only">"New page"</span>
    </button>
    <button class="ghost" aria-label="My pages" on.click={dialogs.show(:shelf)}>
      <Icon name={icons.library}/><span class="wide-only">"My pages"</span>
    </button>
    <button class="primary" on.click={dialogs.show(:export_page)}>"Export"</button>
  </header>
}
