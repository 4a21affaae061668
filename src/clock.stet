// The ways that an input file may write a time.
import time
import ./sheet

// Microseconds on the record's clock. The range holds every timestamp up to the year 9999.
pub type Time = Int where -300_000_000_000_000_000 <= it <= 300_000_000_000_000_000

pub const second = 1_000_000

pub fn hours(microseconds: Int) -> F64 { F64(microseconds) / F64(3600 * second) }

// Times on different clocks can't be compared, so a record and its log have to use the same one.
pub table Clock | description: Str {
  seconds       | "a time in seconds"
  local         | "a timestamp with no zone"
  utc           | "a timestamp with a zone"
}

// Returns the clock that a time is written on, or none if it isn't a time.
pub fn Clock.of(text: Str) -> Clock? {
  Clock.all.first_where(clock => clock.parse(text) is not none)
}

pub fn Clock.parse(self, text: Str) -> Time? {
  match self {
    :seconds => Time.of(try ((try text.to_float()) * F64(second)).round().to_int())
    :local => parse_timestamp("{text}Z")
    :utc => parse_timestamp(text)
  }
}

// Rounds to the nearest microsecond, but not past the end of the year 9999.
fn parse_timestamp(text: Str) -> Time? {
  exact = time.Timestamp.parse(text) catch _ { return none }
  (seconds, nanoseconds) = exact.to_parts()
  Time.of(min(seconds * second + (nanoseconds + 500) / 1000, last_timestamp))
}

const last_timestamp = 253_402_300_800 * second - 1

// Reads a cell of a file whose times are all on this clock.
pub fn Clock.read_cell(self, cell: Str, line: Int) -> Time {
  @parse(cell)
    else fail sheet.bad_cell(line, "{@description}, as the strain record begins with", cell)
}

// Writes a time so that `parse` reads it back.
pub fn Clock.format(self, at: Time) -> Text {
  match self {
    :seconds => Seconds.units(at).text().without_trailing_zeros()
    :local => timestamp(at).trim_suffix("Z")
    :utc => timestamp(at)
  }
}

type Seconds = Decimal(6)

fn timestamp(at: Time) -> Text {
  moment = Moment.checked_from_micros(at) else panic("every Time is a Moment")
  time.Timestamp.of(moment).text()
}
