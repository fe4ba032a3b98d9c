import widgets/toasts
import widgets/tooltips

import ./state/commands
import ./views/paper { Paper }
import ./views/poem_panel { PoemPanel }
import ./views/toolbar { Toolbar }
import ./views/wish_panel { WishPanel }
import ./views/words_panel { WordsPanel }

view Page() {
  <div class="app" on.keydown={commands.hear(event)}>
    <header class="masthead">
      <h1>"Erasure " <span class="struck">"Poem"</span> " Brush"</h1>
    </header>
    <main class="desk">
      <Toolbar/>
      <div class="blotter"><Paper/></div>
    </main>
    <aside class="side find-side"><WishPanel/><WordsPanel/></aside>
    <aside class="side poem-side"><PoemPanel/></aside>
    <toasts.ToastList/>
    <tooltips.Tooltips/>
  </div>
}
