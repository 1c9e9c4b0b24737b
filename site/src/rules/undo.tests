// This compares Undo with a slow model, which is a player who writes each addition under the last,
// and crosses out the stops that go.
import random
import ./day { Day }
import ./fixtures { club, meadow, small_day, strip, stubble, thermal_at }
import ./order { Order }
import ./pilot { Pilot }
import ./route { Stop }
import ./space { km }
import ./task { TurningPoint }
import ./world { Field }

type Line = stop(Stop) | field(Field)

// `settled` is the field that Undo leaves.
data Paper { settled: Field? = none, lines: List<Line> = [] }

fn Paper.stops(self) -> List<Stop> {
  @lines.filter_map(line => if line is :stop(stop) { stop } else { none })
}

fn Paper.field(self) -> Field? {
  if @lines.last_where(line => line is :field(_)) is some(:field(field)) { field } else { @settled }
}

// A field with no stop above it is there to stay.
fn Paper.settle(edit self) {
  while @lines.first() is some(:field(field)) {
    @settled = field
    _ = @lines.remove(0)
  }
}

fn Paper.write(edit self, order: Order) {
  match order {
    :add(stop) => if @stops().size < 5 { @lines.push(:stop(stop)) }
    :land_after(field) => @lines.push(:field(field))
    else => self = if order.stop() is some(stop) {
      Paper { settled: @field(), lines: [:stop(stop)] }
    } else {
      Paper { settled: order.field() }
    }
  }

  @settle()
}

fn Paper.cross_out(edit self, pilot: Pilot) {
  // Tow's choice goes on the first line, over any cloud that was there.
  if pilot.route.first_stop() == :cloud(tows_choice) {
    @lines = [:stop(:cloud(tows_choice))] + @lines[min(1, @lines.size)..]
  }

  @lines.retain(line => if line is :stop(stop) { pilot.route.stops().has(stop) } else { true })
  @settle()
}

const tows_choice = thermal_at(km(21.0, 20.0))
const mill = TurningPoint { name: "Mill", at: km(17.0, 20.0) }

// The stops are near home and the clouds soon die, so that stops go in every way that they can.
fn random_order(day: Day, edit rng: random.Rng) -> Order {
  place = club.at.moved(7.0 * rng.float(), 2500.0 * rng.float())
  match rng.below(10) {
    0 => :fly_task
    1 | 2 => :go_to(:turn(mill))
    3 | 4 => :go_to(:place(place))
    5 | 6 => :go_to(:cloud(thermal_at(place, ends: day.tick + 1 + rng.below(60))))
    else => :land_at([club, strip, meadow, stubble][rng.below(4)])
  }
}

test "Undo takes back whatever the model wrote last, as stops come and go" {
  set_time_limit(120s)
  var rng = random.new(each(0..300)), paper = Paper {}
  var day = small_day(mill.at, thermals: [tows_choice])

  // The first pilot's tow keeps the second waiting for a while.
  day.order(0, :go_to(:place(club.at)))
  for _ in 0..150 {
    match rng.below(10) {
      0 | 1 => {
        day.undo(1)
        _ = paper.lines.pop()
      }
      2 | 3 | 4 => for _ in 0..rng.below(16) {
        was_flying = day.pilots[1].is_flying()
        day.advance()
        paper.cross_out(day.pilots[1])
        if was_flying and not day.pilots[1].is_flying() { paper = Paper {} }
      }
      else => {
        plain = random_order(day, edit rng)
        order = if rng.below(8) == 0 { plain } else { plain.added() }

        // The model can't tell two visits to one stop apart.
        is_repeat = order is :add(stop) and paper.stops().has(stop)
        if is_repeat or not day.can_order(1) { continue }
        day.order(1, order)
        paper.write(order)
      }
    }

    expect (day.pilots[1].route.stops(), day.pilots[1].route.field())
      == (paper.stops(), paper.field())
  }
}
