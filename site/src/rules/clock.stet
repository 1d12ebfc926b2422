// Times of day, which come with no date.
pub const day = 24 * 60

// Minutes since midnight.
pub type Time = Int where 0 <= it < day

// Gives "09:05".
pub fn clock_text(time: Time) -> Text { "{(time / 60).zero_pad(2)}:{(time % 60).zero_pad(2)}" }
