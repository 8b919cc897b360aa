test "a code's case, spaces and hyphens don't matter" {
  typed = each("k7qm2x9dht4bc8wn", " k7 qm 2X9D--ht4b\tc8wn\n", "K7QM–2X9D—HT4B\u{a0}C8WN")
  expect hash(typed) == hash("K7QM-2X9D-HT4B-C8WN")
  expect hash(typed) != hash("K7QM-2X9D-HT4B-C8WM")
}

test "codes have four groups of four, and use all 32 characters" {
  codes = List.filled_by(200, _ => new_code())
  expect codes.all(code => code.split('-').list().map(group => group.size) == [4, 4, 4, 4])
  expect Set.of(codes.map(code => hash(code))).size == 200
  expect Set.of(codes.join("").replace("-", "").bytes).size == 32
}
