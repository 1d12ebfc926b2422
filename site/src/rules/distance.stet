// Distances are whole centimetres, so that adding up a train never rounds.
pub type Cm = Int

pub const metre = 100

// Gives "26 m" or "23.65 m".
pub fn metres(distance: Cm) -> Text {
  sign = if distance < 0 { "−" } else { "" }
  digits = "{distance.abs() / metre}.{(distance.abs() % metre).zero_pad(2)}"
  "{sign}{digits.without_trailing_zeros()} m"
}

expect [0, 5, 2600, 2350, 10_000, -50].map(metres).join("; ")
  == "0 m; 0.05 m; 26 m; 23.5 m; 100 m; −0.5 m"
