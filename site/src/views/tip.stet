// A note on the map or beside it. It has each day's briefing at noon, and then tips as the first
// day begins.
import ../game
import ../rules/clock { minutes }

// The briefing is the longest note, so it stays all day as a spacer, and the cards never move.
pub view Tip() {
  if game.is_evening { return }

  <div class="tip-room">
    <p class={if game.day.tick == 0 { "tip" } else { "spacer" }}>
      <strong>{game.briefing.outlook}</strong>
      " Drag a pilot from Lark Down to a white cloud, and the towplane will take them up."
    </p>
    if game.day_number == 0 and 0 < game.day.tick < minutes(40) and advice() is some(text) {
      <p class="tip">{text}</p>
    }
  </div>
}

fn advice() -> Text? {
  if game.warnings.find_where(warning => warning is not none) is some(pilot) {
    return "{game.members[pilot].title} will have to divert at the cross. Find a cloud, quickly!"
  }

  if game.day.pilots.find_where(pilot => pilot.flight.is_soaring() and not pilot.route.has_stops())
      is some(pilot) {
    return "{game.members[pilot].title} is sinking. Drag them to a white cloud that's on their way."
  }

  if game.day.pilots.find_where(
    pilot => pilot.flight.is_soaring() and pilot.route.stop_count() == 1
  ) is some(pilot) {
    name = game.members[pilot].title
    return "Plan ahead. Select {name}, and drag the + to add the next stop to their route."
  }

  if game.day.queue.is_empty() and game.day.pilots.any(pilot => pilot.can_launch()) {
    return "Queue the next pilot for a tow. The outline shows how far each can glide."
  }

  none
}
