test "an accent adds no width, however it's written" {
  expect ems_by_letter("Démarrage à vide") == ems_by_letter("Demarrage a vide")
  expect ems_by_letter("De\u{301}marrage") == ems_by_letter("Demarrage")
  expect ems_by_letter("ЙЁ") == ems_by_letter("ИЕ")
}

test "a Korean syllable is as wide as a Chinese character" {
  expect ems_by_letter("정지") == ems_by_letter("停机")
}

test "ordinary text gets the usual padding, and wide letters squeeze it as far as the least" {
  (words, added) = each(("Standstill", 15.0), ("ЮЮЮЮ", 8.0))
  padded = width(words, 12.0, Padding { usual: 15.0, least: 8.0 })
  expect padded == width(words, 12.0, Padding {}) + added
}
