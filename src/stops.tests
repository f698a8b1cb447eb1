fn city() -> Stops {
  Map.of_pairs([
    ("Central", Stop { minutes_from_garage: 10 }),
    ("Harbor", Stop { minutes_from_garage: 20, minutes_to: Map.of_pairs([("Airport", 35)]) }),
    (
      "Airport",
      Stop { minutes_from_garage: 40, minutes_to: Map.of_pairs([("Central", 25), ("Harbor", 45)]) },
    ),
    ("Zoo", Stop { minutes_from_garage: 15 }),
  ])
}

expect travel_minutes(city(), "Zoo", "Zoo") == 0
expect travel_minutes(city(), "garage", "Zoo") == 15
expect travel_minutes(city(), "Zoo", "garage") == 15
expect travel_minutes(city(), "Zoo", "Central") == 25

test "a direct time serves both ways, unless each stop gives its own" {
  expect travel_minutes(city(), "Airport", "Central") == 25
  expect travel_minutes(city(), "Central", "Airport") == 25
  expect travel_minutes(city(), "Harbor", "Airport") == 35
  expect travel_minutes(city(), "Airport", "Harbor") == 45
}
