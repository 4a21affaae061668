import ./fixtures { assess_plain }

test "thinning a long record keeps its ends and its spikes" {
  var stresses = List.filled_by(5000, i => i % 7)
  stresses[1234] = 90
  stresses[1235] = -80
  assessed = assess_plain(stresses)
  samples = assessed.record.samples
  kept =
    fitted(assessed, samples, Box { x: 0.0, y: 0.0, width: 10.0, height: 10.0 }, 5).thinned(samples)
  expect kept.size <= 44
  expect kept.map(sample => sample.time).is_sorted()
  for at in [0, 1234, 1235, 4999] { expect kept.has(samples[at]) }
}

test "time runs to the right, and stress runs up" {
  assessed = assess_plain([0, 75, 50])
  samples = assessed.record.samples
  plot = fitted(assessed, samples, Box { x: 10.0, y: 0.0, width: 200.0, height: 100.0 }, 2)
  expect plot.line(assessed, samples, svg.ink, 1.0).text().contains(`points="10,100 110,25 210,50"`)
}

test "the band has each maneuver under its own stretch of the record" {
  assessed = assess_plain([0, 75, 50], "0,0.5,Start\n0.5,2,Run\n")
  plot = fitted(
    assessed,
    assessed.record.samples,
    Box { x: 0.0, y: 0.0, width: 200.0, height: 100.0 },
    2,
  )
  [start, run] = plot.band(assessed) else panic("there are two runs")
  expect start.text().contains(">Start<") and start.text().contains(`x="0" y="104" width="50"`)
  expect run.text().contains(">Run<") and run.text().contains(`x="50" y="104" width="150"`)
}
