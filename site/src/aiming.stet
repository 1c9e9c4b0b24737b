// An order that the player is pointing at, but hasn't given yet.
import ./club/vale
import ./game
import ./paint/aircraft
import ./paint/routes
import ./paint/sheet { Spot, spot_of }
import ./rules/forecast { Forecast, after_queueing, try_out }
import ./rules/order { Order }
import ./rules/route { Stop }
import ./rules/space { Point }
import ./rules/task { zone_radius }
import ./words { Label }

// The order is none while letting go would do nothing. It's kept as an ordinary one, since Shift
// can make it an addition at any moment.
pub data Aim { pilot: Int, order: Order?, grip: Grip?, is_adding: Bool = false }

// The pointer that's aiming, and where it picked the pilot up, unless it began on a cloud.
pub data Grip { pointer: Int, pickup: Spot? }

pub var aim: Aim? = none

var is_shift_held = false

fn is_adding() -> Bool { @is_shift_held or @aim?.is_adding == true }

// What letting go would give.
pub live pending: Order? = @aim?.order.map(plain => as_given(plain))

// A field that the pilot can't be sent to is just a place to be towed toward.
fn as_given(plain: Order) -> Order {
  if plain is :land_at(field) and not takes_fields(game.selected, is_adding()) {
    return :go_to(:place(field.at))
  }

  if is_adding() { plain.added() } else { plain }
}

// Whether the pilot can be sent to a field. One who's on the ground can only land after a stop, so
// they need to have one, and an ordinary order would take it away.
fn takes_fields(index: Int, is_addition: Bool) -> Bool {
  pilot = game.day.pilots[index]
  pilot.is_flying() or (is_addition and pilot.route.has_stops())
}

pub fn hold_shift(is_held: Bool) { @is_shift_held = is_held }

// Whether a press where the pointer is would take hold of something.
pub var can_grab = false

// Choosing clouds for everyone who's ahead in the queue can take longer than a frame. So the wait
// is flown once for the pilot who's held, and not at each move of the pointer.
live held_pilot = @aim?.pilot
live day_at_turn = @held_pilot.map(pilot => after_queueing(game.day, pilot))

pub live preview: Forecast? = if @held_pilot is some(pilot) and @pending is some(order) {
  try_out(@day_at_turn else panic("a pilot is held"), pilot, order)
} else {
  none
}

pub fn target() -> Point? { place_of(try @pending) }

// Where the selected pilot would set off from.
pub fn origin() -> Point {
  pilot = game.day.pilots[game.selected]
  if is_adding() and pilot.route.stops().last() is some(stop) {
    stop.at(game.day.tick)
  } else {
    pilot.flight.fix.at
  }
}

fn place_of(order: Order) -> Point? { order.stop()?.at(game.day.tick) else order.field()?.at }

pub fn label() -> Label? {
  held = try @aim
  words.label(game.day.pilots[held.pilot], try @pending, @preview)
}

// How near the pointer has to come to each kind of thing, in units of the sheet.
const glider_radius = 16.0
const field_radius = 12.0
const cloud_radius = 30.0

// A press on a pilot picks them up. One on the "+" begins an addition to the selected pilot's
// route, and one on a cloud aims them at it.
pub fn press(event: PointerEvent) {
  if event.button != 0 or @aim?.grip is not none { return }
  cancel()
  (spot, size) = locate(event)
  hold_shift(event.shift)
  grip = Grip { pointer: event.id, pickup: spot }
  if is_on_handle(spot, size) {
    begin(Aim { pilot: game.selected, order: none, grip, is_adding: true })
  } else if pilot_at(spot, size) is some(pilot) {
    game.select(pilot)
    begin(Aim { pilot, order: none, grip })
  } else if cloud_near(spot, size) is not none {
    order = order_at(spot, size, game.selected)
    begin(Aim { pilot: game.selected, order, grip: Grip { pointer: event.id, pickup: none } })
  }
}

// A pilot who's too low to listen can still be picked up, so that the player is told why.
fn begin(new_aim: Aim) {
  if game.day.pilots[new_aim.pilot].is_flying() or game.day.can_order(new_aim.pilot) {
    @aim = new_aim
  }
}

pub fn move(event: PointerEvent) {
  (spot, size) = locate(event)
  hold_shift(event.shift)
  @can_grab = is_on_handle(spot, size)
    or pilot_at(spot, size) is not none
    or cloud_near(spot, size) is not none
  held = @aim else return
  grip = held.grip else return
  if grip.pointer != event.id { return }
  is_put_back = grip.pickup is some(pickup) and pickup.distance_to(spot) < 12.0 * size
  order = if is_put_back or not spot.is_on_sheet() {
    none
  } else {
    order_at(spot, size, held.pilot)
  }

  @aim = Aim { ..held, order }
}

pub fn release(event: PointerEvent) {
  if @aim?.grip?.pointer == event.id { confirm() }
}

pub fn step_through_clouds(step: Int) {
  step_through(game.rising.map(thermal => Order.go_to(:cloud(thermal))), step)
}

pub fn step_through_turns(step: Int) {
  left = game.day.pilots[game.selected].turns_left()
  step_through(left.map(point => Order.go_to(:turn(point))), step)
}

pub fn step_through_fields(step: Int) {
  if not takes_fields(game.selected, is_adding()) { return }
  step_through(vale.fields.map(field => Order.land_at(field)), step)
}

// The keyboard goes through its choices in order of their distance.
fn step_through(take orders: List<Order>, step: Int) {
  here = origin()
  orders.sort_by(order => distance(here, order))
  current = orders.find_where(order => @aim?.order == order)
  chosen = orders.get(current.map(at => at + step) else 0) else return
  aim_by_key(chosen)
}

// Once a key has aimed with Shift, it's an addition until it's given or dropped.
fn aim_by_key(order: Order) {
  begin(Aim { pilot: game.selected, order, grip: none, is_adding: is_adding() })
}

// Aims some kilometers from the place that's aimed at now, or else from the origin.
pub fn move_mark(east: Int, south: Int) {
  from = target() else origin()
  mark = Point {
    x: (from.x + 1000 * east).clamp(0, vale.corner.x),
    y: (from.y + 1000 * south).clamp(0, vale.corner.y),
  }

  aim_by_key(:go_to(:place(mark)))
}

pub fn confirm() {
  if @aim is some(aim) and @pending is some(order) { game.give(aim.pilot, order) }
  cancel()
}

pub fn cancel() { @aim = none }

// A button that's let go in another window is never reported.
task cancel_on_blur {
  loop {
    await Window.wait_for(["blur"])
    cancel()
    hold_shift(false)
  }
}

// The pointer's spot on the sheet, and the size that symbols are drawn at.
fn locate(event: PointerEvent) -> (Spot, F64) {
  (Spot { x: event.x, y: event.y } * (sheet.width / event.width), sheet.symbol_size(event.width))
}

fn is_on_handle(spot: Spot, size: F64) -> Bool {
  markers = aircraft.markers(game.day, game.part_tick, size)
  routes.handle(game.day, game.selected, markers, size)?.is_under(spot, size) else false
}

fn pilot_at(spot: Spot, size: F64) -> Int? {
  markers = aircraft.markers(game.day, game.part_tick, size)
  pointer = aircraft.Patch { middle: spot }
  distances = markers.map(marker => marker.pose.spot.distance_to(spot))
  nearest = try distances.find(try distances.min())
  tagged = markers.find_where(marker => marker.tag.overlaps(pointer))
  if tagged is some(pilot) {
    // A glider can fly over the tag of one that's at home.
    is_under = game.day.pilots[pilot].is_home()
      and aircraft.body(markers[nearest].pose.spot, size).overlaps(pointer)
    return if is_under { nearest } else { pilot }
  }

  if distances[nearest] <= glider_radius * size { nearest } else { none }
}

// A cloud wins over a field that's under it, since landing by mistake would end a pilot's day.
fn order_at(spot: Spot, size: F64, pilot: Int) -> Order {
  stops = [cloud_near(spot, size), turn_at(spot, pilot)]
  choices = stops.filter_map(stop => Order.go_to(try stop))
  if choices.min_by(order => distance(spot.point(), order)) is some(order) { return order }
  field =
    vale.fields.first_where(field => spot_of(field.at).distance_to(spot) <= field_radius * size)

  // Shift may yet make it an addition, without the pointer moving.
  if field is some(found) and takes_fields(pilot, true) {
    :land_at(found)
  } else {
    :go_to(:place(spot.point()))
  }
}

fn distance(from: Point, order: Order) -> F64 { from.distance_to(place_of(order) else from) }

fn turn_at(spot: Spot, pilot: Int) -> Stop? {
  left = game.day.pilots[pilot].turns_left()
  :turn(try left.first_where(point => spot.point().is_within(zone_radius, point.at)))
}

fn cloud_near(spot: Spot, size: F64) -> Stop? {
  nearest =
    try game.rising.min_by(thermal => thermal.place(game.day.tick).distance_to(spot.point()))
  offset = spot_of(nearest.place(game.day.tick)).distance_to(spot)
  if offset <= cloud_radius * size.sqrt() { :cloud(nearest) } else { none }
}
