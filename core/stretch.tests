fn stretches(pairs: [(Size, Size)]) -> List<Stretch> {
  pairs.map(((start, end)) => Stretch { start, end })
}

test "stretches that overlap in a row are cut down to what each adds" {
  expect without_repeats(stretches([(4, 8), (4, 8), (5, 6), (2, 10), (10, 11)]))
    == stretches([(4, 8), (2, 4), (8, 10), (10, 11)])
}

test "stretches that are apart keep their order, and those with no tokens go" {
  expect without_repeats(stretches([(6, 8), (3, 3), (9, 2), (0, 2)])) == stretches([(6, 8), (0, 2)])
}
