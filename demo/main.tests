test "section control removes nearly all of the doubling, and misses little more" {
  route = plan_route()
  always_on = spread(route, has_control: false).totals()
  controlled = spread(route, has_control: true).totals()
  expect controlled.repeated * 20 < always_on.repeated
  expect (controlled.untreated - always_on.untreated) * 100 < always_on.field
}
