expect parse("  PULL  6 ", 4) == :order(Request { pace: (:steady, 6) })
expect parse("10", 4) == parse("sprint", 4)
expect parse("f 10", 4) == :order(Request { pace: (:follow, 10), steering: :automatic })
expect parse("left", 4) == parse("lane 3", 4)
expect parse("right", 7) == parse("lane 7", 4)

test "a number that's out of range isn't a command" {
  line = each("11", "-1", "pull 11", "follow 11", "lane 0", "lane 8", "watch -1", "9".repeat(30))
  expect parse(line, 4) is none
}

expect parse("follow GRETA 10", 4) == :follow("greta", 10)
expect parse("f x", 4) == :follow("x", 8)
expect parse(each("follow greta 11", "follow greta x", "follow -1", "follow 5 5"), 4) is none

test "any new pace ends a chosen wheel, and a lane doesn't" {
  (line, is_held) = each(
    ("follow", false),
    ("follow 9", false),
    ("pull", false),
    ("sprint", false),
    ("swing", false),
    ("left", true),
    ("lane auto", true),
  )
  some(:order(request)) = parse(line, 4) else panic("it's an order")
  orders = request.applied_to(follow("Greta", 9).applied_to(Orders {}))
  expect orders.chosen_wheel == if is_held { some("Greta") } else { none }
}

test "swinging off, or `lane auto`, gives up a chosen lane" {
  (line, pace, effort) = each(("swing", Pace.swing, 8), ("lane auto", Pace.steady, 6))
  some(:order(request)) = parse(line, 4) else panic("it's an order")
  orders = request.applied_to(Orders { pace: :steady, effort: 6, lane: 7 })
  expect (orders.pace, orders.effort) == (pace, effort) and orders.lane is none
}

expect parse("leadout", 4) == :order(Request { ask: :anyone })
expect parse("LEADOUT Greta", 4) == :order(Request { ask: :named(:greta) })
expect parse("leadout bob", 4) == :order(Request { ask: :named(none) })
expect parse("leadout off", 4) == :order(Request { calls_off: true })
expect parse("leadout greta now", 4) is none
