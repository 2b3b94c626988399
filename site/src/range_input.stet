// A slider that a finger can scroll past. The browser moves the thumb to a finger as it lands,
// before it knows whether that will slide, tap or scroll, so that first jump is held back.

type Finger = settled | landed | jumped(to: Int)

pub view RangeInput(position: Int, on.slide: Int, ...input) {
  var finger = Finger.settled
  live thumb = if @finger is :jumped(to) { to } else { position }

  fn hear(to: Int) {
    if @finger == :landed {
      @finger = :jumped(to)
    } else {
      @finger = :settled
      on.slide(to)
    }
  }

  fn lift() {
    if @finger is :jumped(to) { on.slide(to) }
    @finger = :settled
  }

  <input
    type="range"
    ...
    value={@thumb}
    on.pointerdown={if event.touch or event.pen { @finger = :landed }}
    on.input={hear(value)}
    on.pointerup={lift()}
    on.pointercancel={@finger = :settled}
  />
}
