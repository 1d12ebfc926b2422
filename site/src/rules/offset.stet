// How far past its mark a train stops, in the direction that it's heading. It's negative if the
// train stops short.
import ./distance { Cm, metre, metres }

pub const min_offset = 1 * metre
pub const max_offset = 100 * metre

pub type Offset = Cm
  where it == 0 or min_offset <= it <= max_offset or -max_offset <= it <= -min_offset

// Gives "10 m short", "7.5 m past" or "at the mark".
pub fn offset_text(offset: Offset) -> Text {
  if offset == 0 { return "at the mark" }
  "{metres(offset.abs())} {if offset < 0 { "short" } else { "past" }}"
}
