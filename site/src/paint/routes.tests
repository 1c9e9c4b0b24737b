import ../club/season { briefings }
import ../club/vale
import ../rules/space { km }
import ./aircraft

test "the + and the letters stay on the map, and the + clear of every tag, with six full routes" {
  set_time_limit(120s)
  var day = briefings[4].begin(vale.survey())
  last = each(km(39.0, 32.0), km(95.0, 30.0), km(0.0, -3.0))
  for pilot in 0..6 {
    for place in [km(40.0, 33.0), km(36.0, 30.0), km(36.0, 30.0), km(41.0, 29.0), last] {
      day.order(pilot, :add(:place(place)))
    }
  }

  size = each(1.0, 2.4)
  for _ in 0..40 {
    markers = aircraft.markers(day, 0.0, size)
    for pilot in 0..6 {
      spots = letters(day, pilot, size).map(badge => badge.spot)
      expect spots.size == day.pilots[pilot].route.stop_count()
        and spots.all(spot => spot.is_on_sheet())
      found = handle(day, pilot, markers, size)
      expect (found is not none) == day.can_order(pilot)
      plus = found else continue
      expect plus.spot.is_on_sheet() and plus.is_under(plus.spot, size)
      expect not markers.any(marker => marker.tag.overlaps(Patch { middle: plus.spot }))
    }

    for _ in 0..20 { day.advance() }
  }
}
