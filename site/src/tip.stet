// The label that floats over a part of the strip. It comes and goes as widgets/tooltips' do, but
// those keep the text that they opened with, and a stretch's changes at every print.
import widgets/floating

pub type Part = stretch(first: Int) | notch(step: Int)

// The part that the pointer or the keyboard's focus came to last, and the one that has the label.
var aimed_at: Part? = none
pub var shown: Part? = none

pub fn point_at(part: Part, event: PointerEvent) {
  if not event.touch { @aimed_at = part }
}

// A click gives the focus too, but no label.
pub fn focus(part: Part) {
  if Window.find(":focus-visible", "id").is_empty() { return }
  @aimed_at = part
  @shown = part
}

pub fn leave(part: Part) {
  if @aimed_at == part { @aimed_at = none }
}

// The first label waits for the pointer to rest, and the last gives it time to move onto the label.
task follow {
  restart on @aimed_at

  if @aimed_at is none { await sleep(100ms) } else if @shown is none { await sleep(300ms) }
  @shown = @aimed_at
}

task dismiss {
  run while @aimed_at is not none
  restart on @aimed_at, @shown

  _ = await Window.wait_for_input(takes_escape: @shown is not none)
  @aimed_at = none
  @shown = none
}

// It's drawn straight after its part, and so goes when that does.
pub view Tip(part: Part, label: Str) {
  <floating.Panel
    id="tip"
    anchor={floating.element_before("tip")}
    placement={floating.Placement { side: :top, align: :center }}
  >
    <div role="tooltip" on.pointerenter={point_at(part, event)} on.pointerleave={leave(part)}>
      {label}
    </div>
  </floating.Panel>
}
