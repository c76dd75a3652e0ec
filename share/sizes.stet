// Sizes and limits. They're exact decimals, so a page that's exactly full is never a rounding
// error away from being over.

// Kilobytes, to one decimal place. A difference may be negative.
pub type Kb = Decimal(1)

// A form shows the message that follows each `where`.
pub type FileSize = Kb where 0.1 <= it <= 100_000.0, "Enter a size from 0.1 to 100,000 kB."
pub type Limit = Kb where 0.0 <= it <= 100_000.0, "Enter a limit from 0 to 100,000 kB."

// Writes a size for people to read, as in "1,042.5 kB". A whole number has no decimal.
pub fn kb(size: Kb) -> Text {
  tenths = size.units.abs()
  sign = if size < 0.0 { "−" } else { "" }
  decimal: Text = if tenths % 10 == 0 { "" } else { ".{tenths % 10}" }
  "{sign}{(tenths / 10).with_commas()}{decimal} kB"
}

expect kb(0.0) == "0 kB"
expect kb(0.4) == "0.4 kB"
expect kb(-0.4) == "−0.4 kB"
expect kb(1042.5) == "1,042.5 kB"

// Writes a page's room, which is negative if it's over its limit.
pub fn room_in_words(room: Kb) -> Text {
  if room < 0.0 { "{kb(-room)} over" } else { kb(room) }
}

expect room_in_words(0.0) == "0 kB" and room_in_words(-0.1) == "0.1 kB over"
