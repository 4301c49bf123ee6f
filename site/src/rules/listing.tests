import ./samples { box }

// There are three small courts at each of three places, which makes 27 groups.
const small = List.filled_by(9, n => box(n / 3 * 5000, 0, 4000, 4000))
const whole = box(0, 0, 14_000, 4000)

test "each court that's left out adds the first of its largest groups, going down the ranks" {
  // This one covers the first two places.
  long = box(0, 0, 9000, 4000)
  courts = [whole, long] + small + [long]
  Listing { shown, more } = listing(courts, whole.bounds(), [])
  expect shown[..24].all(group => group.size == 3)
  expect shown[24..] == [[0], [1, 8], [8, 11]] and more == 7
}

test "one added group serves every court that's in it, and a court off the floor adds none" {
  // Two halves of the floor each overlap two of the three places.
  halves = [box(0, 0, 7000, 4000), box(7000, 0, 7000, 4000)]
  Listing { shown, more } = listing(halves + small + [box(-1, 0, 4000, 4000)], whole.bounds(), [])
  expect shown[24..] == [[0, 1]] and more == 9
}
