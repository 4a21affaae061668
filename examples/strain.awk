# Makes up a runner blade's strain record to go with examples/log.csv. It isn't a measurement.
# `-v rate=100` gives 100 samples a second.

# A maneuver moves the strain to `level`, and shakes it: steadily by `hum`, and by `burst` at first.
function maneuver(name, level, hum, burst) { levels[name] = level; hums[name] = hum; bursts[name] = burst }

function seconds(stamp) { return substr(stamp, 12, 2) * 3600 + substr(stamp, 15, 2) * 60 + substr(stamp, 18, 2) }

# From -1 to 1, and the same in every awk.
function noise() { seed = seed * 16807 % 2147483647; return seed / 1073741823.5 - 1 }

BEGIN {
  FS = ","; seed = 2027
  if (!rate) rate = 1
  maneuver("Standstill", 0, 2, 0)
  maneuver("Pump start", -260, 20, 230)
  maneuver("Pumping", -260, 24, 0)
  maneuver("Pump stop", 0, 10, 150)
  maneuver("Turbine start", 150, 30, 330)
  maneuver("Speed no load", 150, 130, 0)
  maneuver("Part load", 330, 85, 0)
  maneuver("Full load", 520, 26, 0)
  maneuver("Load rejection", 150, 50, 520)
  maneuver("Turbine stop", 0, 15, 110)
  print "time,microstrain"
}

NR > 1 {
  start = seconds($1); length_of_run = seconds($2) - start; from = level
  ramp = length_of_run < 240 ? length_of_run : 240
  for (i = 0; i < length_of_run * rate; i++) {
    t = i / rate; done = t < ramp ? t / ramp : 1
    level = from + (levels[$3] - from) * done * done * (3 - 2 * done)
    shake = hums[$3] + bursts[$3] * 5 * done * exp(1 - 5 * done) * (1 - done * done)
    strain = level + shake * (0.6 * sin(t * 0.9) + 0.3 * noise() + 0.3 * noise())
    now = start + int(t)
    fraction = rate > 1 ? sprintf(".%06d", (i % rate) * 1000000 / rate) : ""
    printf "%s%02d:%02d:%02d%s,%.1f\n", substr($1, 1, 11), now / 3600, now / 60 % 60, now % 60, fraction, strain
  }
}
