// The toy's energy account, as two bars that are always the same length.
import ./play

data Entry { key name: Literal, label: Text, microjoules: Int }

pub view EnergyPanel() {
  live toy = play.shown.walk.toy
  live sources: List<Entry> = [
    Entry { name: "hand", label: "From your hand", microjoules: @toy.from_hand },
    Entry { name: "slope", label: "From the slope", microjoules: @toy.from_slope },
  ]
  live uses: List<Entry> = [
    Entry {
      name: "held",
      label: "In its height and motion",
      microjoules: @toy.walker.energy().held,
    },
    Entry { name: "lost", label: "Lost on the way", microjoules: @toy.lost },
  ]

  <section class="panel energy">
    <header>
      <h2>"No motor"</h2>
      <p class="note">"Every joule is accounted for."</p>
    </header>
    <Account entries={@sources}/>
    <Account entries={@uses}/>
  </section>
}

view Account(entries: [Entry]) {
  live total = F64(max(entries.sum(entry => entry.microjoules), 1))

  <div>
    <dl>
      for entry in entries {
        <div>
          <dt>{entry.label}</dt>
          <dd class="number">"{(F64(entry.microjoules) / 1e6).to_fixed(1)} J"</dd>
        </div>
      }
    </dl>
    <div class="bar">
      for entry in entries {
        <span
          class="share-{entry.name}"
          style.width="{100.0 * F64(entry.microjoules) / @total}%"
        ></span>
      }
    </div>
  </div>
}
