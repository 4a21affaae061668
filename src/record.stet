// A strain record: what the gauge read, and when.
import ./clock { Clock, Time }
import ./sheet { Invalid }

// Millionths of a microstrain, so that counting compares and adds exactly. The range is 100% strain
// either way.
pub type Strain = Int where -1_000_000_000_000 <= it <= 1_000_000_000_000

pub const microstrain = 1_000_000

pub data Sample { time: Time, strain: Strain }

pub type Record { pub readonly clock: Clock, pub readonly samples: List<Sample> }
  claim @samples.size >= 2
  claim is_in_order(@samples)

pub spec fn is_in_order(samples: [Sample]) -> Bool {
  every j in 0..samples.size {
    every i in 0..j { samples[i].time < samples[j].time }
  }
}

pub fn Record.start(self) -> Time { @samples[0].time }
pub fn Record.end(self) -> Time { @samples[@samples.size - 1].time }

pub fn parse(text: Str) -> Record {
  var known_clock: Clock? = none, samples = List<Sample>()
  sheet.each_row(text, ["time", "microstrain"], (line, cells) => {
    file_clock = known_clock
      else Clock.of(cells[0])
      else fail sheet.bad_cell(line, "seconds, or a time like 2027-01-08T06:00:00", cells[0])
    known_clock = file_clock
    time = file_clock.read_cell(cells[0], line)
    if samples.last() is some(last) and time <= last.time {
      fail Invalid { line, message: "the time isn't later than the one before it" }
    }

    strain = parse_strain(cells[1])
      else fail sheet.bad_cell(line, "microstrain from -1000000 to 1000000", cells[1])
    samples.push(Sample { time, strain })
  })

  if known_clock is some(file_clock) and samples.size >= 2 {
    return Record { clock: file_clock, samples }
  }

  fail Invalid { line: none, message: "a strain record needs at least two samples" }
}

fn parse_strain(text: Str) -> Strain? {
  Strain.of(try ((try text.to_float()) * F64(microstrain)).round().to_int())
}
