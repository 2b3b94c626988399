import ./knobs { RampPanel, SkeletonPanel }
import ./stage/stage { Stage }
import ./toolbar { Toolbar }

view Page() {
  <main on.keydown={toolbar.hear_key(event)}>
    <header>
      <h1>"The Waddling Fossil"</h1>
      <p>"It has no motor. Nudge it downhill, and alter its legs until it limps or jigs."</p>
    </header>
    <div class="theater">
      <Stage/>
      <Toolbar/>
    </div>
    <div class="bench">
      <SkeletonPanel/>
      <RampPanel/>
    </div>
  </main>
}
