// The selected pilot's recent height, and how it will go on.
import ../aiming
import ../game
import ../rules/clock { minutes }
import ../rules/day { Sample }
import ./barogram { Barogram, Span }

pub view Chart() {
  pilot = game.day.pilots[game.selected]

  if not pilot.is_flying() and not pilot.route.has_stops() { return }

  (now, member) = (game.day.tick, game.members[game.selected])
  forecast = aiming.preview else game.selected_forecast
  has_route = pilot.route.has_stops() or aiming.preview is not none
  ticks_needed = if has_route { forecast.start + forecast.ticks() + minutes(1) - now } else { 0 }
  length = max(minutes(22), ticks_needed)
  step = minutes(if length > minutes(50) { 20 } else { 10 })
  span = Span { from: now - minutes(8), to: now + length, step }
  ahead = List.filled_by(forecast.track.size, i => Sample {
    tick: forecast.start + i,
    fix: forecast.track[i],
  })

  flown = if pilot.is_flying() {
    game.day.traces[game.selected].filter(sample => sample.tick >= span.from - minutes(1))
      + [ahead[0]]
  } else {
    []
  }

  <div id="chart" style.--pilot={member.color}>
    <Barogram
      label="{member.title}'s height, and the ground ahead"
      span={span}
      flown={flown}
      ahead={ahead}
    >
      <text
        x="356"
        y={barogram.y(game.briefing.weather.cloudbase) + 11.0}
        text-anchor="end"
        font-size="9"
        fill="#5b6b70"
      >
        "Cloudbase"
      </text>
      <circle
        cx={span.x(forecast.start)}
        cy={barogram.y(forecast.track[0].height)}
        r="3.5"
        fill={member.color}
        stroke="white"
      />
    </Barogram>
  </div>
}
