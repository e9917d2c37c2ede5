// The frame that Streets and Forwarding share: a book on a card, and a map that follows its search.
import ./town_map { TownMap }
import ../drawing/pins { Highlights }

pub view Book(title: Str, highlights: Highlights, search: view(), children: view(), ...div) {
  <div class="workspace" ...>
    <section class="card stack">
      <header><h2>{title}</h2>search()</header>
      children()
    </section>
    <TownMap highlights={highlights}/>
  </div>
}
