// The label that floats over a spot on the strip. It comes and goes as widgets/tooltips' do, but
// those keep the text that they opened with, and a stretch's changes at every print.
import widgets/floating

pub type Spot = stretch(first: Int) | notch(step: Int)

// The spot that the pointer or the keyboard's focus came to last, and the one that has the label.
var aimed_at: Spot? = none
pub var labeled: Spot? = none

pub fn point_at(spot: Spot, event: PointerEvent) {
  if not event.touch { @aimed_at = spot }
}

// A click gives the focus too, but no label.
pub fn focus(spot: Spot) {
  if Window.find(":focus-visible", "id").is_empty() { return }
  @aimed_at = spot
  @labeled = spot
}

pub fn leave(spot: Spot) {
  if @aimed_at == spot { @aimed_at = none }
}

// The first label waits for the pointer to rest, and the last gives it time to move onto the label.
task follow {
  restart on @aimed_at

  if @aimed_at is none { await sleep(100ms) } else if @labeled is none { await sleep(300ms) }
  @labeled = @aimed_at
}

task dismiss {
  run while @aimed_at is not none
  restart on @aimed_at, @labeled

  _ = await Window.wait_for_input(takes_escape: @labeled is not none)
  @aimed_at = none
  @labeled = none
}

// It's drawn straight after its spot, and so goes when that does.
pub view Tip(spot: Spot, label: Str) {
  <floating.Panel
    id="tip"
    anchor={floating.element_before("tip")}
    placement={floating.Placement { side: :top, align: :center }}
  >
    <div role="tooltip" on.pointerenter={point_at(spot, event)} on.pointerleave={leave(spot)}>
      {label}
    </div>
  </floating.Panel>
}
