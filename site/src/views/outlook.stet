// The selected pilot's recent height, and how it will go on.
import ../aiming
import ../game
import ../rules/clock { minutes }
import ../rules/day { Sample }
import ./barogram { Barogram, Span }

pub view Outlook() {
  if not game.day.pilots[game.selected].is_flying() { return }

  (now, member) = (game.day.tick, game.members[game.selected])
  span = Span { from: now - minutes(8), to: now + minutes(22), step: minutes(10) }
  track = (aiming.preview else game.forecasts[game.selected]).track
  ahead = List.filled_by(track.size, i => Sample { tick: now + i, fix: track[i] })
  flown = game.day.traces[game.selected].filter(sample => sample.tick >= span.from - minutes(1))
    + [ahead[0]]

  <div id="outlook" style.--pilot={member.color}>
    <Barogram
      label="{member.title}'s height, and the ground ahead"
      span={span}
      flown={flown}
      ahead={ahead}
    >
      <text
        x="356"
        y={barogram.y(game.briefing.weather.cloudbase) + 11.0}
        text-anchor="end"
        font-size="9"
        fill="#5b6b70"
      >
        "Cloudbase"
      </text>
      <circle
        cx={span.x(now)}
        cy={barogram.y(track[0].height)}
        r="3.5"
        fill={member.color}
        stroke="white"
      />
    </Barogram>
  </div>
}
