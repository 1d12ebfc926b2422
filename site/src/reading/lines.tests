// The reason that a reader gives for leaving this text out.
pub fn why<T: Owned>(read: fn(Str) -> T fails Unreadable, text: Str) -> Text {
  _ = read(text) catch e { return e.why }
  "It was read."
}
