import ./fixtures { club, fly, small_day, thermal_at }
import ./pilot { News }
import ./space { km }
import ./world { Wind }

fn waiting(wind: Wind = Wind {}) -> Pilot { small_day(km(1.0, 20.0), wind: wind).pilots[0] }

// What a pilot says in the first 1,000 ticks after a tow toward the cloud begins.
fn calls(pilot: Pilot, cloud: Thermal) -> List<(Int, News)> {
  var towed = towed_toward(pilot, cloud)
  fly(edit towed, 1, 1000)
}

test "a cloud serves if it gives exactly 100 m above the tow, but not a centimeter less" {
  (top, is_enough) = each((820 * meter, true), (820 * meter - 1, false))
  expect serves(waiting(), Thermal { ..thermal_at(club.at), top }, 0) == is_enough
}

test "a cloud doesn't serve if it dies too soon" {
  // The tow ends at tick 59, and it takes 13 ticks of 8 m to gain 100.
  (ends, is_enough) = each((73, true), (72, false), (30, false), (0, false))
  expect serves(waiting(), thermal_at(club.at, ends: ends), 0) == is_enough
}

test "a cloud doesn't serve if it carries the pilot to a diversion, but does if it dies first" {
  // Each tick gains 1 m, and drifts 40 m downwind, which costs over 3 m to fly back.
  wind = Wind { east: -10 }
  weak = Thermal { ..thermal_at(club.at, wind: wind), strength: 150 }
  [(diverts, :diverting(_)), ..] = calls(waiting(wind: wind), weak) else panic("no diversion")
  expect diverts > 59 + 100 and not serves(waiting(wind: wind), weak, 0)

  // The pilot diverts at the same tick, but has left the cloud by then.
  dying = Thermal { ..weak, ends: diverts }
  expect calls(waiting(wind: wind), dying)[..2]
    == [(diverts, News.lift_died), (diverts, News.diverting(club))]
  expect serves(waiting(wind: wind), dying, 0)
  expect not serves(waiting(wind: wind), Thermal { ..weak, ends: diverts + 1 }, 0)
}

test "a cloud that's still rising in 12 minutes comes before a nearer one that isn't" {
  (ends, will_last) = each((181, true), (180, false))
  (nearer, further) = (thermal_at(km(21.0, 20.0), ends: ends), thermal_at(km(16.0, 20.0)))
  expect choose(waiting(), [further, nearer], 0) == if will_last { nearer } else { further }
}

test "failing that it's the nearest that serves, and a tie goes to the first" {
  (out_of_reach, dying) = (thermal_at(km(2.0, 20.0)), thermal_at(club.at, ends: 70))
  [far, east, west] =
    [16.0, 22.0, 18.0].map(x => thermal_at(km(x, 20.0), ends: 150)) else panic("three clouds")
  expect choose(waiting(), [out_of_reach, dying, far, east, west], 0) == east
  expect choose(waiting(), [west, east], 0) == west
  expect choose(waiting(), [out_of_reach, dying], 0) is none and choose(waiting(), [], 0) is none
}
