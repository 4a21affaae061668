// A strain record: what the gauge read, and when.
import ./clock { Clock, Time }
import ./sheet { Invalid }

// Millionths of a microstrain, so that counting compares and adds exactly. The range is 100% strain
// either way.
pub type Strain = Int where -1_000_000_000_000 <= it <= 1_000_000_000_000

pub const microstrain = 1_000_000

pub data Sample { time: Time, strain: Strain }

pub type Record { pub readonly clock: Clock, pub readonly samples: List<Sample> }
  claim @samples.size >= 2
  claim is_in_order(@samples)

pub spec fn is_in_order(samples: [Sample]) -> Bool {
  every j in 0..samples.size {
    every i in 0..j { samples[i].time < samples[j].time }
  }
}

pub fn Record.start(self) -> Time { @samples[0].time }
pub fn Record.end(self) -> Time { @samples[@samples.size - 1].time }
pub fn Record.length(self) -> Int { @end() - @start() }

// The record from `start` to `end`, with a sample at each of those.
pub fn Record.between(self, start: Time, end: Time) -> List<Sample> {
  require @start() <= start < end <= @end()

  first = @samples.partition_point(sample => sample.time <= start)
  last = @samples.partition_point(sample => sample.time < end)
  var samples: List<Sample> = [@sample_at(start)]
  samples.reserve(last - first + 1)
  samples.extend(@samples[first..last])
  samples.push(@sample_at(end))
  samples
}

// The strain moves steadily from each sample to the next.
fn Record.sample_at(self, time: Time) -> Sample {
  next = @samples[1..].partition_point(sample => sample.time < time) + 1
  (before, after) = (@samples[next - 1], @samples[next])
  rise = (after.strain - before.strain).mul_div(
    time - before.time,
    after.time - before.time,
    :half_even,
  ) else panic("it's a part of the whole rise")
  Sample { time, strain: before.strain + rise }
}

// The time from one sample to the next.
pub data Step { start: Time, length: Int }

fn Record.step(self, at: Int) -> Step {
  Step { start: @samples[at].time, length: @samples[at + 1].time - @samples[at].time }
}

// The steps that are over ten times the median step, in order of time. Of two middle steps, the
// shorter is the median.
pub fn Record.holes(self) -> List<Step> {
  claim every at in 0..@samples.size - 1 {
    if is_hole(at, @samples) { result.has(@step(at)) }
  }

  claim every hole in result {
    any at in 0..@samples.size - 1 { is_hole(at, @samples) and hole == @step(at) }
  }

  claim every i in 1..result.size { result[i - 1].start < result[i].start }

  var lengths = List.filled_by(@samples.size - 1, at => @step(at).length)
  prove lengths == lengths_of(@samples)
  lengths.sort_by_int(length => length)
  median = lengths[(lengths.size - 1) / 2]

  var holes = List<Step>()
  for at in 0..lengths.size {
    step = @step(at)
    proof over_the_median(lengths, step.length)
    prove is_hole(at, @samples) == (step.length > 10 * median)
    if step.length > 10 * median { holes.push(step) }
  }

  holes
}

// Whether at least half of the steps are under a tenth of the one after this sample.
pub spec fn is_hole(at: Int, samples: [Sample]) -> Bool {
  lengths = lengths_of(samples)
  0 <= at < lengths.size and 2 * lengths.count(length => 10 * length < lengths[at]) >= lengths.size
}

spec fn lengths_of(samples: [Sample]) -> [Int] {
  range_list(0, samples.size - 1).map(at => samples[at + 1].time - samples[at].time)
}

proof fn over_the_median(lengths: [Int], length: Int) {
  spec middle = (lengths.size - 1) / 2

  require lengths.size > 0 and lengths.is_sorted()

  claim (length > 10 * lengths[middle])
    == (2 * lengths.count(other => 10 * other < length) >= lengths.size)

  // Either all up to the median are under a tenth of it, or none from the median on are.
  if length > 10 * lengths[middle] {
    prove lengths == lengths[..middle + 1] + lengths[middle + 1..]
    prove lengths[..middle + 1].count(other => 10 * other < length) == middle + 1
  } else {
    prove lengths == lengths[..middle] + lengths[middle..]
    prove lengths[middle..].count(other => 10 * other < length) == 0
  }
}

pub fn parse(text: Str) -> Record {
  var known_clock: Clock? = none, samples = List<Sample>()
  sheet.each_row(text, ["time", "microstrain"], (line, cells) => {
    file_clock = known_clock
      else Clock.of(cells[0])
      else fail sheet.bad_cell(line, "seconds, or a time like 2027-01-08T06:00:00", cells[0])
    known_clock = file_clock
    time = file_clock.read_cell(cells[0], line)
    if samples.last() is some(last) and time <= last.time {
      fail Invalid { line, message: "the time isn't later than the one before it" }
    }

    strain = parse_strain(cells[1])
      else fail sheet.bad_cell(line, "microstrain from -1000000 to 1000000", cells[1])
    samples.push(Sample { time, strain })
  })

  if known_clock is some(file_clock) and samples.size >= 2 {
    return Record { clock: file_clock, samples }
  }

  fail Invalid { line: none, message: "a strain record needs at least two samples" }
}

fn parse_strain(text: Str) -> Strain? {
  Strain.of(try ((try text.to_float()) * F64(microstrain)).round().to_int())
}
