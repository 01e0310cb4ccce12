// How the sketch is laid out, which is the same in both drawings.
import ../drawing/labels
import ../drawing/margins
import ../drawing/paper
import ../rules/bearings
import ../rules/shape { Bounds }
import ./house

// The view is held still during a drag, or the sheet would slide under the pointer.
var held: Bounds? = none

live measured = margins.measure(labels.place(house.sketch.members), house.sketch, house.planned)
pub live bounds = @held else margins.widen(paper.bounds_for(house.sketch.members), @measured)
pub live captions = @measured.map(each => each.kept_inside(@bounds))

// This sets the scale of the drawing's ribbons.
pub live heaviest = max(bearings.largest_share(house.today), bearings.largest_share(house.planned))

pub fn hold_still() { @held = @bounds }
pub fn release() { @held = none }
