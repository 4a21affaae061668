test "an accent adds no width, however it's written" {
  expect widest("Démarrage à vide") == widest("Demarrage a vide")
  expect widest("De\u{301}marrage") == widest("Demarrage")
  expect widest("ЙЁ") == widest("ИЕ")
}

test "a Korean syllable is as wide as a Chinese character" {
  expect widest("정지") == widest("停机")
}
