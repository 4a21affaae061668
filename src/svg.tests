test "capitals take more room, so they're cut sooner" {
  expect Lettering.label.fitted("Turbine start", 90.0) == "Turbine start"
  expect Lettering.label.fitted("TURBINE START", 90.0) == "TURBINE S…"
}
