// Every pilot's height through the day, all on one scale.
import ../game
import ../rules/clock { minutes, time_text }
import ../words
import ./barogram { Barogram, Span }

pub view Traces() {
  last_landing = game.day.traces.filter_map(trace => trace.last()?.tick).max() else return
  step = if last_landing > minutes(150) { minutes(60) } else { minutes(20) }
  span = Span { from: 0, to: last_landing.round_up(minutes(30)), step }

  <section id="traces" aria-label="Height traces">
    for index in 0..game.members.size { <Trace index={index} span={span}/> }
  </section>
}

view Trace(index: Int, span: Span) {
  trace = game.day.traces.get(index) else return
  landing = trace.last() else return
  (member, task) = (game.members[index], game.day.pilots[index].task)
  top = trace.map(sample => sample.fix.height).max() else 0

  <figure style.--pilot={member.color}>
    <figcaption>
      <strong>{member.title}</strong>
      " {time_text(trace[0].tick)} to {time_text(landing.tick)}, up to {words.meters(top)}"
    </figcaption>
    <Barogram label="{member.title}'s height trace" span={span} flown={trace} ahead={[]}>
      for i, rounding in task.rounded key i {
        x = span.x(rounding.tick)
        <g class="turn">
          <line x1={x} x2={x} y1="0" y2="64"/>
          <circle cx={x} cy="69" r="5.5"/>
          <text x={x} y="72" text-anchor="middle">"{i + 1}"</text>
        </g>
      }
    </Barogram>
    <ol>
      for i, rounding in task.rounded key i {
        <li>"{i + 1}. {task.points[i].name} at {time_text(rounding.tick)}"</li>
      }
    </ol>
  </figure>
}
