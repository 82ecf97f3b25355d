// quota.tests reads whole statements through the server.
test "an adjustment that the first release saved goes by its date" {
  movements = List.filled_by(5, i => Movement {
    species_id: 1,
    at: Moment.epoch() + 1h * i,
    cause: :adjusted("Test", "Olga"),
    change: i,
  })

  adjustments = [
    Placed { movement: movements[0], others_before: none },
    Placed { movement: movements[2], others_before: none },
    Placed { movement: movements[3], others_before: 1 },
  ]
  expect slot_in(1, adjustments, among: [movements[1], movements[4]]) == movements
}
