// The poem so far.
import ../rules/poem
import ../state/desk

pub view PoemPanel() {
  <section class="panel" aria-labelledby="poem-heading">
    <header><h2 id="poem-heading">"Your poem"</h2></header>
    <p class="poem">{poem.text(desk.sheet)}</p>
  </section>
}
