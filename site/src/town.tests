test "two routes share at most one stop, so there's only one place to change" {
  for a in Route.all {
    for b in Route.all {
      if a == b { continue }
      shared = a.stops().filter(stop => b.stops().has(stop))
      expect shared.size == if a.outward == b.outward { 0 } else { 1 }
      expect crossing(a, b) == shared.first()
    }
  }
}

test "every stop is on a route" {
  expect Stop.all.all(stop => Route.all.any(route => route.stops().has(stop)))
}

test "a line leads one way, and its opposite leads back" {
  east = Line { route: :crosstown, is_outward: true }
  expect east.leads(:library, :va_clinic) and not east.leads(:va_clinic, :library)
  expect east.opposite().leads(:va_clinic, :library)
  expect not east.leads(:library, :college)
  expect east.minutes_between(:library, :va_clinic) == 22
  expect east.opposite().minutes_between(:library, :va_clinic) == -22
  expect (east.heading(), east.opposite().heading()) == ("Eastbound", "Westbound")
}
