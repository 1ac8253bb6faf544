// Reads the MOMENT of --before, and finds the commit that a time stands for.
import time
import ./ids { Lsn }

pub type Before = record(Int) | time(Moment)

pub fn Before.as_time(self) -> Moment? {
  if self is :time(asked) { asked } else { none }
}

pub fn parse(text: Str) -> Before? {
  if text.is_empty() or not text.bytes.all(byte => byte.is_digit()) {
    return :time(try parse_time(text))
  }

  // A number that's too long for an Int is past every record, as the largest Int is.
  :record(text.to_int() else Int.max_value())
}

const digits = ascii_set("0123456789")
const four_centuries = 24h * 146_097

// Returns the earliest time that a commit can have without being before an RFC 3339 time.
fn parse_time(text: Str) -> Moment? {
  // std also takes offsets like +01 and +0100, which RFC 3339 doesn't.
  if text.last_bytes(1).lower_ascii() != "z" and text.get(text.size - 3) != ':' { return none }

  // It refuses an offset that leads out of the years 0 to 9999, but the calendar repeats.
  year = Int(try (try text.slice(0, 4)).to_u64())
  (whole, fraction) = text[4..].cut('.')
  decimals = fraction.map(rest => rest[..rest.skip(0, digits)]) else ""
  parsed = try time.parse("{2000 + year % 400}{text[4..]}")
  given = parsed + four_centuries * (year / 400 - 5)

  // No commit has a time inside a leap second, or between two microseconds.
  if whole.get(13) == '6' { return given.round_down(1s) }
  if decimals.trim_end_chars("0").size > 6 { given + 1us } else { given }
}

// Of the commits after the backup, `picked_commit` is the first whose time is `time` or later.
pub data TimeSearch { time: Moment, first_commit: Lsn? = none, picked_commit: Lsn? = none }

pub fn TimeSearch.note_commit(edit self, lsn: Lsn, committed_at: Moment) {
  if @first_commit is none { @first_commit = lsn }
  if @picked_commit is none and committed_at >= @time { @picked_commit = lsn }
}
