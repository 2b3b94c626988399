// The collection of casts, one for each gait, which the browser keeps between visits.
import storage
import widgets/toasts
import ./rules/cast { Cast }
import ./rules/gait { Gait }

live casts = storage.slot("casts", List<Cast>())

pub fn cast_of(gait: Gait) -> Cast? { @casts.value.first_where(cast => cast.gait == gait) }

// Keeps each cast that's the first of its gait.
pub fn collect(due: [Cast]) {
  for found in due {
    if cast_of(found.gait) is not none { continue }
    @casts.change(it => it.push(found))
    toasts.show("A cast of this {found.gait.name} is in your cabinet.", kind: :success)
  }
}
