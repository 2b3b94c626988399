import ./play
import ./stage/stage { Stage }

view Page() {
  <main>
    <header>
      <h1>"The Waddling Fossil"</h1>
      <p>"It has no motor. Nudge it downhill, and alter its legs until it limps or jigs."</p>
    </header>
    <div class="theater">
      <Stage/>
      <button class="primary" on.click={play.nudge()}>"Nudge"</button>
    </div>
  </main>
}
