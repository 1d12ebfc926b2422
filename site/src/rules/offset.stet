// How far past its mark a train stops, in the direction that it's heading. It's negative if the
// train stops short.
import ./distance { Cm, metre }

pub const min_offset = 1 * metre
pub const max_offset = 100 * metre

pub type Offset = Cm where it == 0 or min_offset <= it <= max_offset or -max_offset <= it <= -min_offset
