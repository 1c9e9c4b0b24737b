// The map, which is three canvases: the ground, all that moves over it, and then the letters and
// labels, which go over the tip too.
import browser
import ../aiming
import ../game
import ../paint/aircraft
import ../paint/ground
import ../paint/places
import ../paint/plans
import ../paint/routes
import ../paint/sheet { Pen, spot_of }
import ../paint/sky
import ../rules/clock { minutes, sunset }
import ../rules/space { whole }
import ../words

fn paint_ground(canvas: HTMLCanvasElement) {
  pen = canvas.get_context("2d") else return

  // A picture that's far larger than the screen looks ragged when it's shrunk to fit.
  scale = (F64(canvas.client_width) * window.device_pixel_ratio / 900.0).clamp(1.0, 2.5)
  canvas.width = whole(sheet.width * scale)
  canvas.height = whole(sheet.height * scale)
  pen.scale(scale, scale)
  ground.paint(pen, game.terrain)
}

// The picture can only change when one of these does, so a game that's paused isn't repainted.
live scene = (
  game.day_number,
  game.day.tick,
  game.part_tick,
  game.selected,
  game.next_legs,
  game.selected_forecast,
  @stops,
  @hurrying,
  aiming.aim,
  aiming.pending,
)

live stops = game.day.pilots.map(pilot => pilot.route.stops())
live hurrying = game.day.pilots.map(pilot => pilot.flight.is_hurrying)

type Layer = air | labels

fn keep_painting(canvas: HTMLCanvasElement, layer: Layer) {
  pen = canvas.get_context("2d") else return
  loop {
    (painted, width) = (@scene, canvas.client_width)
    sheet.begin_frame(pen, sheet.width, sheet.height)
    size = sheet.symbol_size(F64(width))
    match layer {
      :air => if game.is_evening { paint_dusk(pen, size) } else { paint_air(pen, size) }
      :labels => if not game.is_evening { paint_labels(pen, size) }
    }

    _ = await Window.next_frame()
    while @scene == painted and canvas.client_width == width { _ = await Window.next_frame() }
  }
}

fn paint_air(pen: Pen, size: F64) {
  moment = F64(game.day.tick) + game.part_tick
  sky.evening_light(pen, moment)
  sky.breeze(pen, game.day.world.wind, moment)
  paint_plans(pen, size)
  for thermal in game.clouds { sky.cloud(pen, thermal, moment, size) }

  // Places go over the clouds, which would otherwise hide them.
  plans.turning_points(
    pen,
    game.day.pilots[game.selected].task,
    game.members[game.selected].color,
    size,
  )
  for field in game.day.world.fields {
    places.field(pen, field, game.fields_in_reach.has(field), size)
  }

  paint_dots(pen, size)
  paint_aircraft(pen, moment, size)
}

fn paint_labels(pen: Pen, size: F64) {
  paint_routes(pen, size)
  if aiming.target() is some(target) and aiming.label() is some(label) {
    plans.aim_ring(pen, spot_of(target), label, size)
  } else {
    paint_calls(pen, size)
  }
}

// In the evening, the map shows where everyone went.
fn paint_dusk(pen: Pen, size: F64) {
  sky.evening_light(pen, F64(sunset))
  for point in Set.of(game.day.pilots.flat_map(pilot => pilot.task.points)) {
    plans.zone(pen, point, sheet.ink, size)
  }

  for field in game.day.world.fields { places.field(pen, field, false, size) }
  for i, member in game.members {
    plans.track(pen, game.day.traces[i], "rgb(255 250 235 / 0.8)", 4.0 * size)
    plans.track(pen, game.day.traces[i], member.color, 2.0 * size)
  }

  paint_aircraft(pen, F64(sunset), size)
}

fn paint_plans(pen: Pen, size: F64) {
  for i, member in game.members {
    plans.reach(pen, game.outlines[i], member.color, i == game.selected, size)
  }

  color = game.members[game.selected].color
  sheet.faintly(pen, 0.5, () => plans.track(pen, game.day.traces[game.selected], color, size))
  plans.course(pen, game.day.pilots[game.selected].task, color)
}

fn paint_aircraft(pen: Pen, moment: F64, size: F64) {
  markers = aircraft.markers(game.day, game.part_tick, size)

  // Those at home go first, since the others fly over their tags.
  for i, marker in markers {
    if not game.day.pilots[i].is_home() { continue }
    aircraft.parked_glider(pen, marker, game.members[i].color, size)
    paint_tag(pen, marker, i, size)
  }

  aircraft.towplane(pen, game.day, markers, game.part_tick, size)
  for i, marker in markers {
    if game.day.pilots[i].is_home() { continue }
    if game.warnings[i] is not none { aircraft.alarm(pen, marker.pose.spot, moment, size) }
    aircraft.glider(pen, marker.pose, game.members[i].color, size)
  }

  for i, marker in markers {
    if not game.day.pilots[i].is_home() { paint_tag(pen, marker, i, size) }
  }
}

fn paint_tag(pen: Pen, marker: aircraft.Marker, pilot: Int, size: F64) {
  aircraft.tag(
    pen,
    marker,
    game.members[pilot],
    game.day.pilots[pilot],
    pilot == game.selected,
    size,
  )
}

// The selected pilot's letters go over the others.
fn paint_routes(pen: Pen, size: F64) {
  for pilot in 0..game.members.size {
    if pilot != game.selected { paint_letters(pen, pilot, size) }
  }

  paint_letters(pen, game.selected, size)
  markers = aircraft.markers(game.day, game.part_tick, size)
  if aiming.pending is none
      and routes.handle(game.day, game.selected, markers, size) is some(handle) {
    routes.plus(pen, handle, game.members[game.selected].color, size)
  }
}

fn paint_letters(pen: Pen, pilot: Int, size: F64) {
  for i, badge in routes.letters(game.day, pilot, size) {
    routes.letter(pen, badge, i, game.members[pilot].color, pilot == game.selected, size)
  }
}

// A pilot's latest call hangs over them for a minute.
fn paint_calls(pen: Pen, size: F64) {
  for i, pilot in game.day.pilots {
    call = game.day.radio.last_where(made => made.pilot == i) else continue
    if game.day.tick - call.tick > minutes(1) { continue }
    (spot, color) = (spot_of(pilot.flight.fix.at), game.members[i].color)
    sheet.bubble(pen, words.radio_call(call.news), spot, color, size * 0.9, lift: 34.0)
  }
}

// A pilot who's being aimed shows the way that they'd go, in place of the way that they're going.
fn paint_dots(pen: Pen, size: F64) {
  if aiming.target() is some(target) { plans.aim_line(pen, aiming.origin(), target, size) }

  for i, member in game.members {
    if i == game.selected {
      plans.dots(pen, aiming.preview else game.selected_forecast, member.color, size)
    } else {
      plans.dots(pen, game.next_legs[i], member.color, size)
    }
  }
}

pub view ValeMap() {
  <div class="map">
    <canvas id="ground" aria-hidden="true" on.mount={paint_ground(element)}></canvas>
    <canvas
      id="air"
      role="img"
      aria-label="A map of the vale, with its clouds and gliders"
      class.can-grab={aiming.can_grab}
      class.dragging={aiming.aim?.grip is not none}
      on.mount={await keep_painting(element, :air)}
      on.pointerdown={aiming.press(event)}
      on.pointermove={aiming.move(event)}
      on.pointerup={aiming.release(event)}
      on.pointercancel={aiming.cancel()}
    ></canvas>
    <canvas
      id="labels"
      aria-hidden="true"
      on.mount={await keep_painting(element, :labels)}
    ></canvas>
    <p id="order-label" class="sr-only" role="status">{aiming.label()?.text else ""}</p>
  </div>
}
