import ../club/season { briefings }

test "tags never cover each other, even with six gliders round one airfield" {
  var day = briefings[4].begin(vale.survey())
  for pilot in 0..6 { day.order(pilot, :fly_task) }
  size = each(1.0, 2.4)
  for _ in 0..900 {
    day.advance()
    tags = markers(day, 0.0, size).map(marker => marker.tag)
    expect tags.all(tag => tags.count(other => other.overlaps(tag)) == 1)
  }
}
