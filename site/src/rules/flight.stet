// One glider, from its launch to its landing. Other files say where they'd like it to go, but only
// this one can move it, so no order can put it into a hill or out of reach of a field.
import ./glide { Glide, UsualWing, Wing, clears, plan, trimmed }
import ./landing {
  Approach, approach_to, best_approach, can_land, has_margin, has_refuge, is_above_ground, is_best,
  reaches, reserve,
}
import ./reach { Corner, is_outline }
import ./space { Fix, Point, meter, tick_seconds }
import ./tow
import ./world { Field, World }

// The height that's lost in a tick of circling down over a field, with the airbrakes out.
const airbrake_sink = 4 * meter * tick_seconds

pub data Landing { approach: Approach, flown: Int, is_diversion: Bool }

pub type Phase =
  | parked(Field)
  | towed
  | gliding(glide: Glide, flown: Int)
  | circling
  | landing(Landing)

pub type Flight {
  pub readonly world: Frozen<World>,
  // The glider at its usual speed, which is the one for climbs, diversions and the safety margin.
  pub readonly wing: UsualWing,
  pub readonly fix: Fix,
  pub readonly phase: Phase,
  pub readonly is_hurrying: Bool = false,
}
  // Whatever else happens, the glider is never below the ground.
  claim @fix.height >= @world.terrain.height_at(@fix.at)
  claim is_safe(@world.value, @wing, @is_hurrying, @fix, @phase)
  // One that's landing has 30 m in hand at every tick, until it's over its field.
  claim if @phase is :landing(landing) and @fix.at != landing.approach.field.at {
    @fix.height >= @world.terrain.height_at(@fix.at) + 30 * meter
  }
  // It's the same glider all day, in the same wind and over the same ground.
  claim every method { @wing == old @wing and identical(@world, old @world) }
  // Nothing but a move that would leave no margin begins a diversion.
  claim every pub method except [glide_toward, circle] {
    if @is_diverting() { old @is_diverting() }
  }
  // Nobody hurries on the ground, on tow or in a diversion, or without being told to.
  claim if @is_hurrying {
    @phase is :gliding(_, _) | :circling
      or (@phase is :landing(landing) and not landing.is_diversion)
  }
  claim every method except [set_hurry] {
    if @is_hurrying { old @is_hurrying }
  }

spec fn is_safe(world: World, wing: UsualWing, is_hurrying: Bool, fix: Fix, phase: Phase) -> Bool {
  match phase {
    :parked(field) => world.fields.has(field) and fix.at == field.at and world.clearance(fix) == 0
    :towed => can_land(world, wing, fix, 0)
    :circling => can_land(world, wing, fix, reserve)
    :gliding(glide, flown) => {
      can_land(world, wing, fix, reserve)
        and is_real_at_either_speed(world, wing, glide)
        and is_on(fix, glide, flown)
    }
    :landing(landing) => will_arrive(world, trimmed(wing, is_hurrying), fix, landing)
  }
}

spec fn is_real(world: World, wing: Wing, glide: Glide) -> Bool {
  glide == plan(world.wind, wing, glide.from, glide.to)
}

// Hurry may have been pressed since the last tick.
spec fn is_real_at_either_speed(world: World, wing: UsualWing, glide: Glide) -> Bool {
  is_real(world, trimmed(wing, glide.sink != wing.sink()), glide)
}

spec fn is_on(fix: Fix, glide: Glide, flown: Int) -> Bool {
  fix.at == glide.place_after(flown) and fix.height == glide.from.height - glide.sink * flown
}

// The glider is on a clear glide to a field, or has flown it and is overhead.
spec fn will_arrive(world: World, wing: Wing, fix: Fix, landing: Landing) -> Bool {
  (field, glide) = (landing.approach.field, landing.approach.glide)
  world.fields.has(field)
    and glide.to == field.at
    and is_real(world, wing, glide)
    and clears(world, glide, 30 * meter)
    and 0 <= landing.flown <= glide.ticks
    and if landing.flown < glide.ticks {
      is_on(fix, glide, landing.flown)
    } else {
      fix.at == field.at
    }
}

pub fn Flight.new(world: Frozen<World>, wing: UsualWing) -> Flight {
  home = world.home()
  fix = Fix { at: home.at, height: world.terrain.height_at(home.at) }
  Flight { world, wing, fix, phase: :parked(home) }
}

// Whether the pilot is off the tow and hasn't begun to land.
pub fn Flight.is_soaring(self) -> Bool { @phase is :gliding(_, _) | :circling }

pub fn Flight.is_diverting(self) -> Bool { @phase is :landing(landing) and landing.is_diversion }

// The speed and the sink rate that the pilot glides at now.
pub fn Flight.gliding_wing(self) -> Wing {
  // The claims about glides and reach share this with the code, so it has its own.
  claim result.airspeed - @wing.airspeed == if @is_hurrying { 6 } else { 0 }
  claim result.sink_rate - @wing.sink_rate == if @is_hurrying { 50 } else { 0 }

  trimmed(@wing, @is_hurrying)
}

// A landing was checked against the ground at one speed, so it's flown at that one.
pub fn Flight.set_hurry(edit self, is_on: Bool) {
  claim has_set_hurry(old self, self, is_on)

  if @is_soaring() { @is_hurrying = is_on }
}

// A pilot who's gliding or circling never refuses, and the glider stays just where it is.
pub spec fn has_set_hurry(before: Flight, now: Flight, is_on: Bool) -> Bool {
  if before.phase is not :gliding(_, _) | :circling { return identical(now, before) }
  identical(now, Flight { ..before, is_hurrying: is_on })
}

// Hurry stays as it was until a diversion begins or the glider stops.
pub spec fn keeps_hurry(before: Flight, now: Flight) -> Bool {
  now.is_hurrying == (before.is_hurrying and not now.is_diverting() and now.phase is not :parked(_))
}

// The page asks a flight about its own reach, so it has no wing or wind to get wrong.
pub fn Flight.outline(self) -> List<Corner> {
  claim is_outline(@world.value, @gliding_wing(), @fix, result)

  reach.outline(@world.value, @gliding_wing(), @fix)
}

pub fn Flight.can_reach(self, field: Field) -> Bool {
  claim result == reaches(@world.value, @gliding_wing(), @fix, field, 0)

  approach_to(@world.value, @gliding_wing(), @fix, field) is not none
}

// It's zero for a pilot who has begun to use up the reserve.
pub fn Flight.margin(self) -> Int {
  claim result == 0 or (result > 0 and has_margin(@world.value, @wing, @fix, result))
  claim not has_margin(@world.value, @wing, @fix, result + 1)

  max(0, landing.margin(@world.value, @wing, @fix) else 0)
}

pub fn Flight.launch(edit self) {
  :parked(field) = @phase else return
  @fix = tow.lift_off(@world.value, @wing, field)
  @phase = :towed
}

pub fn Flight.follow_tug(edit self, toward: Point) {
  require @phase is :towed
  claim @phase is :towed | :circling

  @fix = tow.next_fix(@world.value, @wing, @fix, toward)
  proof is_above_ground(@world.value, @wing, @fix, 0)
  if tow.can_release(@world.value, @wing, @fix) { @phase = :circling }
}

pub fn Flight.glide_toward(edit self, target: Point) {
  require @is_soaring()
  claim @fix.height == old @fix.height - @gliding_wing().sink()
  claim @phase is :landing(_) or (@phase is :gliding(glide, _) and glide.to == target)
  claim has_glided(old self, self, target)

  wing = @gliding_wing()
  (glide, flown) = match @phase {
    :gliding(begun, ticks)
      if begun.to == target and begun.sink == wing.sink() and ticks < begun.ticks =>
        (begun, ticks + 1)
    else => (plan(@world.wind, wing, @fix, target), 1)
  }

  @press_on(glide.after(flown), :gliding(glide, flown))
}

// The next move is one more tick of the glide to the target at this speed, or else the first of a
// new one.
pub spec fn has_glided(before: Flight, now: Flight, target: Point) -> Bool {
  wing = before.gliding_wing()
  if before.phase is :gliding(begun, flown)
      and begun.to == target
      and is_real(before.world.value, wing, begun)
      and flown < begun.ticks {
    return has_moved_or_diverted(before, now, begun.after(flown + 1), :gliding(begun, flown + 1))
  }

  glide = plan(before.world.wind, wing, before.fix, target)
  has_moved_or_diverted(before, now, glide.after(1), :gliding(glide, 1))
}

// Circles for a tick in air that rises by `lift`, and drifts with it.
pub fn Flight.circle(edit self, lift: Int) {
  require @is_soaring()
  claim has_circled(old self, self, lift)

  next = Fix { at: @world.wind.carry(@fix.at, 1), height: @fix.height + lift - @wing.sink() }
  @press_on(next, :circling)
}

pub spec fn has_circled(before: Flight, now: Flight, lift: Int) -> Bool {
  has_moved_or_diverted(before, now, drifted(before, lift), :circling)
}

// Only the claim above uses this, since a spec function can't put its own sums in a Fix.
fn drifted(flight: Flight, lift: Int) -> Fix {
  (from, wind) = (flight.fix, flight.world.wind)
  Fix {
    at: Point { x: from.at.x + wind.east * tick_seconds, y: from.at.y + wind.south * tick_seconds },
    height: from.height + lift - flight.wing.sink_rate * tick_seconds,
  }
}

// The pilot makes the move if it leaves a safety margin. Otherwise they fly the first tick of a
// diversion to the best field that leaves 30 m.
spec fn has_moved_or_diverted(before: Flight, now: Flight, next: Fix, phase: Phase) -> Bool {
  if can_land(before.world.value, before.wing, next, reserve) {
    now.fix == next and now.phase == phase
  } else {
    now.phase is :landing(landing)
      and landing.is_diversion
      and is_best(before.world.value, before.wing, before.fix, landing.approach)
      and is_on(now.fix, landing.approach.glide, 1)
  }
}

fn Flight.press_on(edit self, next: Fix, phase: Phase) {
  proved require @is_soaring() and phase is :gliding(_, _) | :circling
  proved require if phase is :gliding(glide, flown) {
    is_real(@world.value, @gliding_wing(), glide) and is_on(next, glide, flown)
  }

  claim has_moved_or_diverted(old self, self, next, phase)

  if has_refuge(@world.value, @wing, next, reserve) {
    @fix = next
    @phase = phase
    return
  }

  // A hurried glide might get to no field.
  @is_hurrying = false
  approach = best_approach(@world.value, @wing, @fix) else panic("a field is always in reach")
  @fix = approach.glide.after(1)
  @phase = :landing(Landing { approach, flown: 1, is_diversion: true })
}

// Their last move left the whole reserve, which is more than a diversion needs.
pub proof fn always_has_a_field_to_divert_to(flight: Flight) {
  require flight.is_soaring()
  claim best_approach(flight.world.value, flight.wing, flight.fix) is not none
}

// A tick of circling goes the same way with Hurry as without, even if it ends in a diversion.
pub proof fn hurry_leaves_climbs_alone(hurried: Flight, calm: Flight, lift: Int) {
  require hurried.is_soaring() and calm.is_soaring() and hurried.fix == calm.fix
  require hurried.wing == calm.wing and identical(hurried.world, calm.world)
  claim if circled(hurried, lift) returns now and circled(calm, lift) returns also {
    now.fix == also.fix and now.phase == also.phase
  }
}

// This lets a claim use `Flight.circle`.
fn circled(take flight: Flight, lift: Int) -> Flight {
  require flight.is_soaring()

  flight.circle(lift)
  flight
}

// Begins the final glide to a field, if that can be flown without touching the reserve.
pub fn Flight.try_to_land(edit self, field: Field) -> Bool {
  require @is_soaring()
  claim result == can_begin_final_glide(old self, field)
  claim @fix == old @fix
  claim if result { is_on_final_glide(self, field) } else { identical(self, old self) }

  if not @world.fields.has(field) { return false }
  approach = approach_to(@world.value, @gliding_wing(), @fix, field) else return false
  if approach.spare < reserve { return false }
  @phase = :landing(Landing { approach, flown: 0, is_diversion: false })
  true
}

pub spec fn can_begin_final_glide(flight: Flight, field: Field) -> Bool {
  flight.world.fields.has(field)
    and reaches(flight.world.value, flight.gliding_wing(), flight.fix, field, reserve)
}

pub spec fn is_on_final_glide(flight: Flight, field: Field) -> Bool {
  flight.phase is :landing(landing) and landing.approach.field == field and not landing.is_diversion
}

// The glider has flown the first tick of a glide to the field.
pub spec fn has_set_off(before: Flight, now: Flight, field: Field) -> Bool {
  is_on(now.fix, plan(before.world.wind, before.gliding_wing(), before.fix, field.at), 1)
}

pub fn Flight.continue_landing(edit self) {
  claim keeps_landing(old self, self)

  :landing(landing) = @phase else return
  if landing.flown < landing.approach.glide.ticks {
    @fix = landing.approach.glide.after(landing.flown + 1)
    @phase = :landing(Landing { ..landing, flown: landing.flown + 1 })
  } else if @world.clearance(@fix) > airbrake_sink {
    @fix.height -= airbrake_sink
  } else {
    @fix.height = @world.terrain.height_at(@fix.at)
    @phase = :parked(landing.approach.field)
    @is_hurrying = false
  }
}

// A glider that's landing keeps coming down, and it's the chosen field that it stops in.
pub spec fn keeps_landing(before: Flight, now: Flight) -> Bool {
  if before.phase is :landing(begun) {
    if not is_one_tick_on(before.fix, now.fix, begun) { return false }
    now.phase == :parked(begun.approach.field)
      or (now.phase is :landing(landing)
        and landing.approach == begun.approach
        and landing.is_diversion == begun.is_diversion
        and now.fix.height < before.fix.height)
  }
}

// It flies every tick of its glide, and then comes straight down at no more than 4 m/s.
spec fn is_one_tick_on(before: Fix, now: Fix, begun: Landing) -> Bool {
  if begun.flown < begun.approach.glide.ticks {
    is_on(now, begun.approach.glide, begun.flown + 1)
  } else {
    now.at == before.at and before.height - now.height <= 4 * meter * tick_seconds
  }
}

// A pilot who turned away from a ridge gets the margin back over the valley. They want a little
// more than none before they give up a landing, or they'd divert again at once.
pub fn Flight.can_break_off(self) -> Bool {
  claim result == (@phase is :landing(_) and has_margin_for_orders(self))

  @phase is :landing(_) and has_refuge(@world.value, @wing, @fix, reserve + 50 * meter)
}

pub spec fn has_margin_for_orders(flight: Flight) -> Bool {
  has_margin(flight.world.value, flight.wing, flight.fix, 50 * meter)
}

pub fn Flight.break_off(edit self) {
  if @can_break_off() { @phase = :circling }
}
