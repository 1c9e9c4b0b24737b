import ./fixtures { above, club, country, fly, released, strip, thermal_at }
import ./pilot { News, Pilot }
import ./space { km }
import ./task { Task }

const far_west = TurningPoint { name: "Mill", at: km(1.0, 20.0) }

// A pilot who's 720 m above the club, with those stops and that task.
fn with_route(stops: [Stop], turns: List<TurningPoint> = [far_west]) -> Pilot {
  var pilot = Pilot(released(country()), Task(turns))
  for stop in stops { pilot.obey(:add(stop)) }
  pilot
}

const north = Stop.place(km(20.0, 19.0))
const northeast = Stop.place(km(21.0, 19.0))

test "marks are flown in order, with no tick lost at any, and then the task is resumed" {
  var pilot = with_route(each([north, northeast, northeast], [north, north, northeast]))
  expect fly(edit pilot, 1, 10).is_empty() and pilot.flight.fix == above(km(20.0, 19.0), 670)
  expect fly(edit pilot, 11, 20).is_empty() and pilot.flight.fix == above(km(21.0, 19.0), 620)
  expect fly(edit pilot, 21, 21).is_empty() and pilot.flight.fix.at == km(20.9, 19.005)
  expect pilot.route.stops().is_empty()
}

test "a pilot sets off for the next stop on the tick that they top out, or that the lift dies" {
  (ends, leaves, call, meters) =
    each((1000, 99, News.topped_out, 1500), (11, 11, News.lift_died, 800))
  cloud = Stop.cloud(thermal_at(club.at, ends: ends))
  var pilot = with_route(List.filled(each(1, 2), cloud) + [north])
  expect fly(edit pilot, 1, leaves) == [(leaves, call)]
  expect pilot.flight.fix == above(km(20.0, 19.9), meters - 5) and pilot.route.stops() == [north]
}

test "a later cloud that dies is struck off at once with no call, even as its turn comes" {
  ends = each(5, 11)
  var pilot = with_route([north, :cloud(thermal_at(strip.at, ends: ends)), northeast])
  expect fly(edit pilot, 1, ends - 1).is_empty() and pilot.route.stop_count() == 3
  expect fly(edit pilot, ends, ends).is_empty()
    and not pilot.route.stops().any(stop => stop is :cloud(_))
  expect fly(edit pilot, ends + 1, 20).is_empty() and pilot.flight.fix.at == km(21.0, 19.0)
}

test "a sixth stop is refused, but a field isn't a stop" {
  var pilot = with_route([north, north, north, north, northeast])
  pilot.obey(:add(north))
  pilot.obey(:land_after(strip))
  expect pilot.route.stops() == [north, north, north, north, northeast]
    and pilot.route.field() == strip
}

test "Undo takes back a field that was added last, and then the stops" {
  var pilot = with_route([north, northeast])
  pilot.obey(:land_after(strip))
  pilot.undo()
  expect pilot.route.stops() == [north, northeast] and pilot.route.field() is none
  pilot.undo()
  expect pilot.route.stops() == [north]
  for _ in 0..2 { pilot.undo() }
  expect pilot.route.stops().is_empty() and pilot.route.field() is none
}

test "Undo leaves a field once the stops before it are done, even if a later one is the same" {
  var pilot = with_route([north])
  pilot.obey(:land_after(strip))
  for stop in [northeast, north] { pilot.obey(:add(stop)) }
  var later = copy pilot
  expect fly(edit pilot, 1, 10).is_empty() and fly(edit later, 1, 11).is_empty()
  for _ in 0..3 {
    pilot.undo()
    later.undo()
  }

  expect pilot.route.stops() == [north] and pilot.route.field() is none
  expect later.route.stops().is_empty() and later.route.field() == strip
}

test "an ordinary order replaces all the stops" {
  var pilot = with_route([north, northeast])
  pilot.obey(:go_to(:place(strip.at)))
  expect pilot.route.stops() == [:place(strip.at)]
  pilot.obey(each(:land_at(club), :fly_task))
  expect pilot.route.stops().is_empty()
}

test "a diversion clears the stops, and a pilot who won't take orders won't take additions" {
  var pilot = with_route([:place(km(2.0, 20.0)), north])
  expect fly(edit pilot, 1, 58) == [(58, :diverting(club))] and pilot.route.stops().is_empty()
  pilot.obey(:add(north))
  pilot.obey(:land_after(strip))
  expect pilot.is_diverting() and pilot.route.stops().is_empty() and pilot.route.field() is none
}

const mill = TurningPoint { name: "Mill", at: km(17.0, 20.0) }
const barn = TurningPoint { name: "Barn", at: km(23.0, 20.0) }

test "a turning point is done as it's rounded, and can't then be a stop" {
  var pilot = with_route([:turn(mill), :place(km(18.5, 10.0))], turns: [mill, barn])
  expect pilot.turns_left() == [mill, barn]
  expect fly(edit pilot, 1, 15) == [(15, :rounded("Mill"))] and pilot.route.stop_count() == 1
  expect fly(edit pilot, 16, 16).is_empty() and pilot.flight.fix.at == km(18.5, 19.9)
  expect pilot.turns_left() == [barn]
}

test "a turning point that's out of order is done at its zone, but doesn't count" {
  var pilot = with_route([:turn(barn), :turn(mill), :turn(barn)], turns: [mill, barn])
  expect fly(edit pilot, 1, 15).is_empty() and pilot.flight.fix.at == km(21.5, 20.0)
  expect fly(edit pilot, 16, 16).is_empty() and pilot.flight.fix.at == km(21.4, 20.0)
  expect pilot.route.stops() == [:turn(mill), :turn(barn)] and pilot.task.rounded.is_empty()
  expect fly(edit pilot, 17, 75) == [(45, News.rounded("Mill")), (75, News.rounded("Barn"))]
}

test "a turning point that's rounded sooner is struck off, and one that's only passed isn't" {
  (west, east) = (Stop.place(km(18.0, 20.0)), Stop.place(km(22.0, 20.0)))
  var rounds = with_route([west, :turn(mill), north], turns: [mill, barn])
  var passes = with_route([east, :turn(barn)], turns: [mill, barn])
  expect fly(edit rounds, 1, 15) == [(15, :rounded("Mill"))]
    and rounds.route.stops() == [west, north]
  expect fly(edit passes, 1, 20).is_empty() and passes.route.stops() == [east, :turn(barn)]
}
