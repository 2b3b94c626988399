import widgets/toasts
import ./cabinet { Cabinet }
import ./energy { EnergyPanel }
import ./knobs { RampPanel, SkeletonPanel }
import ./look_back
import ./play
import ./rules/session { Session }
import ./stage/hand
import ./stage/stage { Stage }
import ./toolbar { Toolbar }
import ./tracks { TracksPanel }

// Only opening the page, and setting off from the top of the ramp, get fresh clay.
claim never uses Session.nudged except [play.nudge, play.tilt_for, play.set_up_again]
claim never uses Session.at_start_of except [play.set_up_again]
claim never uses Session.new except [play.first_session]

// Only its own button takes the walk back.
claim never uses play.go_back except [look_back.go_back]

// Only laying prints changes the cabinet, so looking back and going back never do.
claim never uses Storage.set except [play.keep_time, play.set_up_again]
claim never uses play.set_up_again except [cabinet.set_up_again]

view Page() {
  <main on.keydown={if event.key == "Escape" { hand.cancel() } else { toolbar.hear_key(event) }}>
    <header>
      <h1>"The Waddling Fossil"</h1>
      <p>"It has no motor. Nudge it downhill, and alter its legs until it limps or jigs."</p>
    </header>
    <div class="theater">
      <Stage/>
      <Toolbar/>
      <TracksPanel/>
    </div>
    <div class="bench">
      <SkeletonPanel/>
      <RampPanel/>
      <EnergyPanel/>
    </div>
    <Cabinet/>
    <toasts.ToastList/>
  </main>
}
