// The towplane, and a card for each pilot.
import icons { Icon }
import ../club/vale
import ../game
import ../rules/pilot { Pilot }
import ../rules/space { meter }
import ../words

pub view Roster() {
  <p class="tug">
    <Icon name={icons.plane_takeoff}/>
    <strong>"Towplane"</strong>
    <span>{words.tug_status(game.day, game.members)}</span>
  </p>
  <ul aria-label="Pilots">
    for index in 0..game.day.pilots.size { <Card index={index}/> }
  </ul>
}

view Card(index: Int) {
  pilot = game.day.pilots.get(index) else return
  member = game.members[index]

  <li id="pilot-{member.name}" class.selected={game.selected == index} style.--pilot={member.color}>
    <div class="line">
      <button
        class="plain name"
        aria-pressed={game.selected == index}
        on.click={game.select(index)}
      >
        {member.title}
      </button>
      <span class="doing">{words.status(game.day, index)}</span>
      if pilot.route.has_stops() {
        <button class="small undo" aria-label="{member.title}: Undo" on.click={game.undo(index)}>
          "Undo"
        </button>
      }
      if pilot.flight.is_soaring() {
        <button
          class="small hurry"
          aria-label="{member.title}: Hurry"
          aria-pressed={pilot.flight.is_hurrying}
          on.click={game.toggle_hurry(index)}
        >
          "Hurry"
        </button>
      }
      <Command index={index}/>
    </div>
    <div class="line">
      if pilot.is_flying() {
        <Instruments pilot={pilot} ticks_left={game.warnings[index]}/>
      } else {
        <small>
          "{member.glider}, glides {member.wing.airspeed * meter / member.wing.sink_rate} to 1"
        </small>
      }
      <Stops pilot={pilot}/>
    </div>
    <TaskLine pilot={pilot}/>
  </li>
}

// The one button that makes sense for a pilot now.
view Command(index: Int) {
  shortcut = game.shortcut_for(index) else return

  <button
    class="small command"
    class.primary={shortcut == :tow}
    aria-label="{game.members[index].title}: {shortcut.label}"
    on.click={game.take_shortcut(index)}
  >
    {shortcut.label}
  </button>
}

// A pilot who's sinking with nowhere to stop is the one to see to next.
view Stops(pilot: Pilot) {
  count = pilot.route.stop_count()

  <span
    class="stops"
    class.idle={count == 0 and pilot.is_flying() and pilot.flight.phase is not :landing(_)}
  >
    if count == 0 { "No stops" } else { {count.with_noun("stop")} }
  </span>
}

view Instruments(pilot: Pilot, ticks_left: Int?) {
  flight = pilot.flight
  margin = flight.margin()

  <strong class="height">{words.meters(flight.fix.height)}</strong>
  <span class="gauge" class.low={margin < 200 * meter} aria-hidden="true">
    <span style.width="{min(100, margin / (12 * meter))}%"></span>
  </span>
  if ticks_left is some(ticks) {
    <small class="margin urgent">"Diverts in {words.duration(ticks)}"</small>
  } else {
    <small class="margin">"{words.meters(margin)} margin"</small>
  }
}

// A field to land at takes the place of the task's length.
view TaskLine(pilot: Pilot) {
  done = pilot.task.rounded.size

  <p class="task">
    for i, point in pilot.task.points key i {
      <span class.done={i < done} class.next={i == done}>
        if i < done { "✓ " } {point.name}
      </span>
    }
    if pilot.route.field() is some(field) {
      <strong class="bound-for">"Land at {field.name}"</strong>
    } else {
      <small>"{pilot.task.kilometers(vale.home.at)} km"</small>
    }
  </p>
}
