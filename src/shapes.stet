// The closed loops that a drawing shows.
import ./curves { Contour }

// At finished size, in hundredths of a millimeter. Shapes that cross by less than this only touch.
pub const least_crossing = 10.0

// `is_blank` says that it's painted as paper is. `objection` is a reason to refuse the drawing,
// unless this shape is left out of the picture.
pub data Shape { contour: Contour, is_blank: Bool, objection: Text? }
