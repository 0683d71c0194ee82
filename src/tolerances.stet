// How far a line of the key may be from the drawing.
import ./geometry { mm }

// A pencil line that stays this close to the drawing still looks like it. A corner is lost if it's
// any farther from the key.
pub const small_miss = 3.0 * F64(mm)

// A pencil line that cuts off a bend by more than this makes another shape.
pub const large_miss = 6.0 * F64(mm)

// Rounding can put the points of a straight side this far from it.
pub const straight = 0.2 * F64(mm)
