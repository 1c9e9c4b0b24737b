import ./space { km, meter }

fn thermals_for(seed: Int) -> List<Thermal> {
  weather = Weather {
    wind: Wind { east: 5 },
    cloudbase: 1500 * meter,
    strength: 400,
    lull: 20,
    seed,
  }

  weather.thermals(km(90.0, 60.0))
}

test "a thermal drifts with the wind, and its cloud lingers after the lift has gone" {
  wind = Wind { east: 5, south: -1 }
  thermal = Thermal { source: km(10.0, 10.0), wind, born: 100, ends: 400, strength: 300, top: 0 }
  expect thermal.place(350) == km(15.0, 9.0)
  expect [99, 100, 399, 400].map(tick => thermal.is_rising(tick)) == [false, true, true, false]
  expect [99, 400, 504, 505].map(tick => thermal.has_cloud(tick)) == [false, true, true, false]
}

test "a seed gives the same sky each time" {
  expect thermals_for(1) == thermals_for(1) and thermals_for(1) != thermals_for(2)
}

test "thermals are short-lived, and there are some all afternoon but none in the evening" {
  thermals = thermals_for(each(0..5))
  expect thermals.all(thermal => minutes(15) <= thermal.ends - thermal.born <= minutes(40))
  for hour in 0..=5 {
    expect thermals.count(thermal => thermal.is_rising(minutes(60 * hour))) >= 20
  }

  expect thermals.all(thermal => thermal.ends <= last_lift)
}
