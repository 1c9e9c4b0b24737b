// The clouds, the wind and the light.
import browser
import math { pi, tau }
import ../club/noise { ease, scatter }
import ../rules/clock { minutes, sunset }
import ../rules/space { Point }
import ../rules/weather { Thermal, fading_time }
import ../rules/world { Wind }
import ./sheet { Pen, Spot, faintly, fill, path, spot_of, stamp, stroke }

// How far the wind moves things over the sheet in one tick.
pub fn drift(wind: Wind) -> Spot { spot_of(wind.carry(Point { x: 0, y: 0 }, 1)) }

// A moment is a time in ticks, which may fall between two of them.
pub fn cloud_spot(thermal: Thermal, moment: F64) -> Spot {
  spot_of(thermal.source) + drift(thermal.wind) * (moment - F64(thermal.born))
}

// A cloud is white and swells for as long as its thermal rises. Then it turns gray and comes apart.
pub fn cloud(pen: Pen, thermal: Thermal, moment: F64, size: F64) {
  age = moment - F64(thermal.born)
  grown = min(age / F64(thermal.ends - thermal.born), 1.0)
  faded = max(0.0, (moment - F64(thermal.ends)) / F64(fading_time))
  bulk = (0.5 + 0.6 * grown.sqrt()) * (0.35 + F64(thermal.strength) / 520.0)
  faintly(pen, min(age / 10.0, 1.0 - faded), () => {
    stamp(
      pen,
      cloud_spot(thermal, moment),
      () => cumulus(pen, thermal, faded),
      size: bulk * size.sqrt(),
    )
    if grown < 1.0 {
      stamp(
        pen,
        cloud_spot(thermal, moment),
        () => time_left(pen, thermal, moment),
        size: size.sqrt(),
      )
    }
  })
}

fn cumulus(pen: Pen, thermal: Thermal, faded: F64) {
  gray = ease(faded * 8.0)
  stamp(pen, Spot { x: 7.0, y: 11.0 }, () => puffs(pen, thermal, faded))
  fill(pen, "rgb(30 55 50 / 0.16)")
  stamp(pen, Spot { x: 1.0, y: 2.5 }, () => puffs(pen, thermal, faded))
  fill(pen, "hsl(212 {36.0 - 26.0 * gray}% {85.0 - 27.0 * gray}%)")
  puffs(pen, thermal, faded)
  fill(pen, "hsl(212 10% {100.0 - 32.0 * gray}%)")
}

fn puffs(pen: Pen, thermal: Thermal, faded: F64) {
  pen.begin_path()
  for puff in 0..7 {
    chance = scatter(F64(thermal.source.x), F64(puff))
    is_top = puff >= 5
    across = if is_top { 9.0 * F64(puff - 5) - 7.0 + 5.0 * chance } else { 8.0 * F64(puff - 2) }
    radius = (7.5 + 3.5 * chance - across.abs() / 5.0) * (1.0 - 0.5 * faded)
    (x, y) = (across * (1.0 + faded), if is_top { -3.0 - 5.0 * chance } else { 9.0 - radius })
    pen.move_to(x + radius, y)
    pen.arc(x, y, radius, 0, tau)
  }
}

// A bar under the cloud, which is a unit long for each minute of lift that's left.
fn time_left(pen: Pen, thermal: Thermal, moment: F64) {
  half = (F64(thermal.ends) - moment) / F64(minutes(1)) / 2.0
  path(pen, [Spot { x: -half, y: 19.0 }, Spot { x: half, y: 19.0 }])
  stroke(pen, "rgb(60 50 10 / 0.55)", 4.6)
  stroke(pen, "#ffd54a", 3.0)
}

// Streaks that blow along, and fade in and out as they go.
pub fn breeze(pen: Pen, wind: Wind, moment: F64) {
  for streak in 0..50 {
    age = moment / 40.0 + F64(streak) / 50.0
    (round, share) = (age.floor(), age - age.floor())
    start = Spot {
      x: sheet.width * scatter(round, F64(streak)),
      y: sheet.height * scatter(F64(streak), round + 0.5),
    }

    head = start + drift(wind) * (160.0 * share)
    path(pen, [head - drift(wind) * 90.0, head])
    stroke(pen, "rgb(255 255 255 / {(0.45 * (share * pi).sin()).to_fixed(2)})", 1.0)
  }
}

// The light turns golden over the last two hours.
pub fn evening_light(pen: Pen, moment: F64) {
  lateness = 1.0 - (F64(sunset) - moment) / F64(minutes(120))
  if lateness <= 0.0 { return }
  glow = pen.create_linear_gradient(0, 0, sheet.width, sheet.height / 2.0)
  glow.add_color_stop(0, "rgb(255 160 60 / 0.45)")
  glow.add_color_stop(1, "rgb(110 60 130 / 0.42)")
  faintly(pen, lateness, () => {
    pen.fill_style = glow
    pen.fill_rect(0, 0, sheet.width, sheet.height)
  })
}
