// The end of the day: the results, and who has to be fetched.
import fields
import extra/data_table
import ../club/season { Member }
import ../club/vale
import ../game
import ../rules/report
import ../rules/space { whole }
import ../words
import ./days { WhatNext }

pub data Result { member: Member, pilot: Text, task: Text, distance: Int, points: Int }
pub Result is fields.Fields

fn result_of(index: Int) -> Result {
  (member, pilot) = (game.members[index], game.day.pilots[index])
  task = if pilot.has_completed() {
    "Completed"
  } else if game.day.traces[index].is_empty() {
    "Didn't fly"
  } else {
    "{pilot.task.rounded.size} of {pilot.task.points.size.with_noun("turn")}"
  }

  distance = pilot.task.kilometers(vale.home.at)
  Result { member, pilot: member.title, task, distance, points: report.points(game.day, index) }
}

fn headline() -> Text {
  stranded = report.to_fetch(game.day).size
  if stranded > 0 { return "Hitch up {stranded.with_noun("trailer")}" }
  if game.day.traces.all(trace => trace.is_empty()) { return "A day in the clubhouse" }
  if game.day.pilots.all(pilot => pilot.has_completed()) {
    "A perfect day"
  } else {
    "Everyone home by sunset"
  }
}

pub view Evening() {
  <section aria-label="Evening">
    <header>
      <h2 tabindex="-1" autofocus>{headline()}</h2>
      <p id="score">
        <strong>{report.score(game.day).with_commas()}</strong>
        " of {report.perfect_score(game.day).with_commas()} points"
      </p>
    </header>
    <Results/>
    <ToFetch/>
    <footer class="row"><WhatNext/></footer>
  </section>
}

view Results() {
  live columns = [
    data_table.column("pilot", "Pilot"),
    data_table.column("task", "Task"),
    data_table.column("distance", "Length", numeric: true),
    data_table.column("points", "Points", numeric: true),
  ]
  live results = List.filled_by(game.members.size, result_of)
  live table = data_table.table(@results, row => row.pilot, @columns)

  <data_table.Table table={@table} label="Results" cards={false}>
    view cell(row, field) {
      match field {
        "pilot" => <strong style.color={row.member.color}>{row.pilot}</strong>
        "distance" => "{row.distance} km"
        else => "{@table.cell_text(row, field)}"
      }
    }
  </data_table.Table>
}

view ToFetch() {
  retrieves = report.to_fetch(game.day)

  <div id="to-fetch">
    <h3>"To fetch"</h3>
    if retrieves.is_empty() {
      <p class="muted">"Nobody. The trailers can stay in the shed."</p>
    }
    <ul>
      for retrieve in retrieves key retrieve.pilot {
        (member, field) = (game.members[retrieve.pilot], retrieve.field)
        kilometers = whole(vale.home.at.distance_to(field.at) / 1000.0)
        <li>
          <strong style.color={member.color}>{member.title}</strong>
          " from {field.name}, {kilometers} km {words.direction(vale.home.at, field.at)}"
        </li>
      }
    </ul>
  </div>
}
