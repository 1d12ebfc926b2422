// Times of day, which come with no date.
pub const day = 24 * 60

// Minutes since midnight.
pub type Time = Int where 0 <= it < day

// Gives "09:05".
pub fn clock_text(time: Time) -> Text { "{(time / 60).zero_pad(2)}:{(time % 60).zero_pad(2)}" }

// Counts round midnight, so 23:58 is earlier than 00:02. Neither of two times that are just twelve
// hours apart is earlier.
pub fn is_earlier(time: Time, other: Time) -> Bool {
  claim result == (other - day / 2 < time < other or time > other + day / 2)

  0 < (other - time).floor_mod(day) < day / 2
}
