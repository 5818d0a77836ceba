expect Keys.of("  Women's CAFÉ/Bar ").words == ["womens", "cafe", "bar"]
expect Keys.of(each("Women’s", "Womenʼs")).words == ["womens"]
expect Keys.of(each("Sales|North", "Sales~North")).words == ["sales", "north"]
expect Keys.of("Ⓢales m²").words == ["sales", "m", "2"]
expect Keys.of("R&D").words == ["r", "and", "d"]
expect Keys.of("Ｓtraße").words == ["strasse"]
expect Keys.of("Mar\u{ad}ket\u{200b}ing").words == ["marketing"]
expect Keys.of("हिन्दी भाषा").words == ["हिन्दी", "भाषा"]
expect Keys.of(" -- ? ").words == []

test "numbers and symbols are words of their own" {
  keys = Keys.of("C++17, v1.5")
  expect keys.words == ["c", "+", "+", "17", "v", "1.5"]
  expect keys.figures == ["+", "+", "17", "1.5"]
  expect keys.letter_count == 2
}

expect Keys.of("5% off €〇 ৴").figures == ["5", "%", "€", "〇", "৴"]

test "any text has keys, and none of its words is empty" (label: Text) {
  expect Keys.of(label).words.all(word => not word.is_empty())
}
