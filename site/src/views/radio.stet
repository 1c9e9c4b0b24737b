// The pilots' latest calls, with the newest first.
import ../game
import ../rules/clock { time_text }
import ../words

const calls_shown = 12

pub view Radio() {
  count = game.day.radio.size

  <div role="log" aria-label="Radio">
    if count == 0 { <p class="muted">"The radio is quiet."</p> }
    for index in reverse max(0, count - calls_shown)..count {
      call = game.day.radio[index]
      member = game.members[call.pilot]
      <p>
        <time>{time_text(call.tick)}</time>
        <strong style.color={member.color}>" {member.title} "</strong>
        {words.radio_call(call.news)}
      </p>
    }
  </div>
}
