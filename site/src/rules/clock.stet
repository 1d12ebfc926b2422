// Times of day, which come with no date.
pub const day = 24 * 60

// Minutes since midnight.
pub type Time = Int where 0 <= it < day

// Gives "09:05".
pub fn clock_text(time: Time) -> Text { "{(time / 60).zero_pad(2)}:{(time % 60).zero_pad(2)}" }

// Counts round midnight, so 23:58 is earlier than 00:02. Neither of two times that are just twelve
// hours apart is earlier.
pub fn is_earlier(time: Time, other: Time) -> Bool {
  claim result == (other - day / 2 < time < other or time > other + day / 2)

  0 < (other - time).floor_mod(day) < day / 2
}

// The shorter way round the clock, so 23:58 and 00:02 are 4 minutes apart.
pub fn minutes_apart(time: Time, other: Time) -> Int {
  claim 0 <= result <= day / 2
  claim (time + result) % day == other or (other + result) % day == time

  direct = (time - other).abs()
  min(direct, day - direct)
}
