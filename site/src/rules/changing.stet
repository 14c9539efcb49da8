// When a change of a plate is live.
//
// Change gives the draft an Original, which is the plate's id and the stamp that it has just then.
// The change is live while the draft keeps that Original and the plate keeps that stamp. So it can
// end on either side, and each side covers what the other can't.
//
// - The plate loses its stamp when it's removed or altered, and has a new one if it comes back.
//   That ends the change in every tab's draft and Undo, even in a tab that never saw the plate go.
// - The draft loses its Original when a Serve succeeds, and so does each draft that Undo could
//   bring back. The stamp can't do that job, since a Serve that alters nothing saves no plate.
//
// Starting afresh, or changing another plate, is just an edit that replaces the Original, so Undo
// brings that back.
import ./shelving { Shelved }

pub data Original { id: Text, stamp: Text }

pub fn Original.of(plate: Shelved) -> Original {
  Original { id: plate.made.id(), stamp: plate.stamp }
}

// There's one exception. If this tab had no room for a plate and another tab then saves it, the
// plate gets that tab's stamp, though it has never left this menu, so its change goes on. This has
// the new stamp of each such plate, by its old one.
pub type Restamped { stamps: Map<Text, Text> = Map() }

pub fn Restamped.new() -> Restamped { Restamped {} }

pub fn Restamped.record(edit self, unsaved: Shelved, saved: Shelved) {
  @stamps[unsaved.stamp] = saved.stamp
}

// The plate's side: this is none once the plate has been removed or altered.
pub fn live_plate(
  original: Original,
  plates: Map<Text, Shelved>,
  restamped: Restamped,
) -> Shelved? {
  plate = try plates.get(original.id)
  stamp = restamped.stamps.get(original.stamp) else original.stamp
  if plate.stamp == stamp { plate } else { none }
}

// The draft's side: what it's still a change of, once a change of `served` has been served.
pub fn left_after(served: Original, held: Original?) -> Original? {
  if held?.id == served.id { none } else { held }
}
