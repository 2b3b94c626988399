// The collection of casts, one for each gait, which the browser keeps between visits.
import storage
import widgets/toasts
import ./rules/cast { Cast, cast_from }
import ./rules/gait { Gait }
import ./rules/walk { Walk }

live casts = storage.slot("casts", List<Cast>())

pub fn cast_of(gait: Gait) -> Cast? { @casts.value.first_where(cast => cast.gait == gait) }

// Takes the casts that are due at the prints after the first `seen`. One frame can lay several, and
// can move a knob after a landing, so each is judged by the walk as it was then.
pub fn collect(walk: Walk, seen: Size) {
  for number in seen + 1..=walk.trackway.prints.size {
    found = cast_from(walk.as_at(number)) else continue
    if cast_of(found.gait) is not none { continue }
    @casts.change(it => it.push(found))
    toasts.show("A cast of this {found.gait.name} is in your cabinet.", kind: :success)
  }
}
