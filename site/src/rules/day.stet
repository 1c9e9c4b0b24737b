// A day at the club: the pilots, the sky, and the one towplane that they share.
import ./clock { last_tow, minutes }
import ./first_cloud { is_choice }
import ./glide { ticks_between }
import ./order { Order }
import ./pilot { News, Pilot, advanced, has_only_set_hurry, obeyed, undone }
import ./space { Fix, Point }
import ./tow
import ./weather { Thermal }
import ./world { World }

// Pilots are known by their positions in the day's list.
pub type Tug = ready | towing(pilot: Int) | returning(from: Point, since: Int, due: Int)

pub data Call { tick: Int, pilot: Int, news: News }

// A line in a pilot's flight recorder.
pub data Sample { tick: Int, fix: Fix }

const ticks_a_sample = 5

pub type Day {
  pub readonly world: Frozen<World>,
  thermals: Frozen<List<Thermal>>,
  pub readonly pilots: List<Pilot>,
  pub readonly traces: List<List<Sample>>,
  pub readonly tick: Int = 0,
  pub readonly tug: Tug = :ready,
  pub readonly queue: List<Int> = [],
  pub readonly radio: List<Call> = [],
}
  // There's one towplane, so no two gliders are ever on tow at once.
  claim every i in 0..@pilots.size {
    if @pilots[i].flight.phase is :towed { @tug == :towing(i) }
  }
  // The queue only has pilots who are waiting at home, once each, and it's empty from five o'clock.
  claim every waiting in @queue {
    0 <= waiting < @pilots.size and @pilots[waiting].can_launch()
  }
  claim every later in 0..@queue.size {
    every earlier in 0..later { @queue[earlier] != @queue[later] }
  }
  claim @tick < last_tow or @queue.is_empty()

pub fn Day.new(
  world: Frozen<World>,
  take thermals: List<Thermal>,
  take pilots: List<Pilot>,
) -> Day {
  require pilots.all(pilot => not pilot.is_flying())

  traces = pilots.map(_ => List<Sample>())
  Day { world, thermals: Frozen.of(thermals), pilots, traces }
}

// The thermals whose clouds are in the sky now, including those that have stopped rising.
pub fn Day.clouds(self) -> List<Thermal> { @thermals.filter(thermal => thermal.has_cloud(@tick)) }

// A copy of the day whose sky has only the cloud that Tow would choose for the pilot now, which
// makes it quick to choose again.
pub fn Day.with_only_choice(self, pilot: Int) -> Day {
  if not @can_tow(pilot) { return self }
  choice = first_cloud.choose(@pilots[pilot], @clouds(), @tick)
  Day { ..self, thermals: Frozen.of(@thermals.filter(thermal => thermal == choice)) }
}

pub fn Day.can_tow(self, pilot: Int) -> Bool { @tick < last_tow and @pilots[pilot].can_launch() }

pub fn Day.can_order(self, pilot: Int) -> Bool {
  if @pilots[pilot].is_flying() { @pilots[pilot].is_listening() } else { @can_tow(pilot) }
}

// The day is over once nobody is in the air, and nobody else can launch.
pub fn Day.is_over(self) -> Bool {
  @pilots.size.all_below(pilot => not @pilots[pilot].is_flying() and not @can_tow(pilot))
}

// An order to a pilot on the ground also puts them in the queue for a tow.
pub fn Day.order(edit self, pilot: Int, order: Order) {
  // All that `Pilot.obey` claims holds for the day too, even for a pilot who's too low to listen.
  claim if old @pilots[pilot].is_flying() or old @can_tow(pilot) {
    identical(@pilots[pilot], obeyed(old @pilots[pilot], order))
  }

  claim if has_finished(old @pilots[pilot]) { identical(self, old self) }
  claim changes_only(pilot, old @pilots, @pilots)

  if not @can_order(pilot) { return }
  @pilots[pilot].obey(order)
  if @can_tow(pilot) and not @queue.has(pilot) { @queue.push(pilot) }
}

spec fn changes_only(pilot: Int, before: [Pilot], now: [Pilot]) -> Bool {
  now.size == before.size and every i in 0..now.size { i == pilot or identical(now[i], before[i]) }
}

pub fn Day.undo(edit self, pilot: Int) {
  claim if old @can_order(pilot) { identical(@pilots[pilot], undone(old @pilots[pilot])) }
  claim if has_finished(old @pilots[pilot]) { identical(self, old self) }
  claim changes_only(pilot, old @pilots, @pilots)

  if @can_order(pilot) { @pilots[pilot].undo() }
}

// Undo straight after an addition, of a stop or a field, leaves a pilot who had a stop just as they
// were. A sixth stop is never added, and a pilot who's landing has none.
pub proof fn undo_takes_back(day: Day, pilot: Int, addition: Order) {
  require 0 <= pilot < day.pilots.size and addition is :add(_) | :land_after(_)

  spec before = day.pilots[pilot]

  require before.route.has_stops() and before.flight.phase is not :landing(_)
  require addition is :land_after(_) or before.route.stops().size < 5

  claim if ordered_and_undone(day, pilot, addition) returns now {
    identical(now.pilots[pilot], before)
  }
}

// This lets a claim use `Day.order` and `Day.undo`.
fn ordered_and_undone(take day: Day, pilot: Int, order: Order) -> Day {
  day.order(pilot, order)
  day.undo(pilot)
  day
}

pub fn Day.set_hurry(edit self, pilot: Int, is_on: Bool) {
  claim has_only_set_hurry(old @pilots[pilot], @pilots[pilot], is_on)
  claim changes_only(pilot, old @pilots, @pilots)
  claim @tick == old @tick and @tug == old @tug and @queue == old @queue and @radio == old @radio

  @pilots[pilot].set_hurry(is_on)
}

// The route that was laid on the ground goes with the place in the queue.
pub fn Day.leave_queue(edit self, pilot: Int) {
  claim changes_only(pilot, old @pilots, @pilots) and keeps_flights(old self, self)

  if @queue.has(pilot) { @pilots[pilot].obey(:fly_task) }
  @queue.retain(other => other != pilot)
}

fn Day.strike_off_for_queue(edit self) {
  claim @tick == old @tick and keeps_flights(old self, self)

  for pilot in @queue { @pilots[pilot].strike_off_dead_clouds(@tick) }
}

fn Day.empty_queue(edit self) {
  claim @queue.is_empty() and @tick == old @tick and keeps_flights(old self, self)

  for pilot in @queue { @pilots[pilot].obey(:fly_task) }

  @queue.clear()
}

// Only the routes of those who are waiting have changed.
spec fn keeps_flights(before: Day, now: Day) -> Bool {
  now.pilots.size == before.pilots.size and every i in 0..now.pilots.size {
    identical(now.pilots[i].flight, before.pilots[i].flight)
      and identical(now.pilots[i].task, before.pilots[i].task)
      and (before.queue.has(i) or identical(now.pilots[i], before.pilots[i]))
  }
}

pub fn Day.advance(edit self) {
  claim @tick == old @tick + 1 and @pilots.size == old @pilots.size

  // Everyone in the air flies exactly one tick, so all that `Pilot.advance` claims holds for the
  // day too.
  claim every i in 0..@pilots.size {
    if (old @pilots)[i].is_flying() { identical(@pilots[i], advanced((old @pilots)[i], @tick)) }
  }

  // So does a pilot whose tow begins now, which makes Tow's trial of a cloud just what's flown.
  claim if old @tug == :ready and (old @queue).first() is some(pilot) {
    identical(@pilots[pilot], advanced(with_next_launched(old self).pilots[pilot], @tick))
  }

  // Nobody who has landed out or completed their task is moved again.
  claim every i in 0..@pilots.size {
    if has_finished((old @pilots)[i]) { identical(@pilots[i], (old @pilots)[i]) }
  }

  @launch_next()
  if @tick + 1 >= last_tow { @empty_queue() }
  @tick += 1
  @strike_off_for_queue()
  spec before = @pilots
  for pilot in 0..@pilots.size {
    invariant every i in pilot..before.size { identical(@pilots[i], before[i]) }
    invariant every i in 0..pilot {
      if before[i].is_flying() {
        identical(@pilots[i], advanced(before[i], @tick))
      } else {
        identical(@pilots[i], before[i])
      }
    }

    @fly(pilot)
  }

  @bring_tug_back()
}

// This lets a claim use `launch_next`.
fn with_next_launched(take day: Day) -> Day {
  day.launch_next()
  day
}

spec fn has_finished(pilot: Pilot) -> Bool {
  pilot.flight.phase is :parked(field)
    and (field.kind != :home or pilot.task.rounded.size == pilot.task.points.size)
}

// Calls everyone home, and runs out the rest of the day.
pub fn Day.wind_up(edit self) {
  for pilot in 0..@pilots.size {
    // The order comes first, since it may break off a hurried final glide.
    @order(pilot, :land_at(@world.home()))
    @set_hurry(pilot, false)
  }

  @empty_queue()
  while not @is_over() { @advance() }
}

fn Day.fly(edit self, pilot: Int) {
  claim if old @pilots[pilot].is_flying() {
    identical(@pilots[pilot], advanced(old @pilots[pilot], @tick))
  } else {
    identical(@pilots[pilot], old @pilots[pilot])
  }

  claim @tick == old @tick and changes_only(pilot, old @pilots, @pilots)

  if not @pilots[pilot].is_flying() { return }
  before = Sample { tick: @tick - 1, fix: @pilots[pilot].flight.fix }
  for news in @pilots[pilot].advance(@tick) { @radio.push(Call { tick: @tick, pilot, news }) }

  // The top of a climb is recorded even if it falls between two samples.
  has_climbed = @traces[pilot].last() is some(last) and last.fix.height < before.fix.height
  if has_climbed and @pilots[pilot].flight.fix.height < before.fix.height {
    @traces[pilot].push(before)
  }

  if @tick % ticks_a_sample == 0 or not @pilots[pilot].is_flying() { @record(pilot) }
}

fn Day.record(edit self, pilot: Int) {
  @traces[pilot].push(Sample { tick: @tick, fix: @pilots[pilot].flight.fix })
}

fn Day.launch_next(edit self) {
  claim @tick == old @tick and @pilots.size == old @pilots.size
  claim every i in 0..@pilots.size {
    if not (old @pilots)[i].can_launch() { identical(@pilots[i], (old @pilots)[i]) }
  }

  claim if old @tug == :ready and (old @queue).first() is some(pilot) {
    has_launched(old self, self, pilot)
  } else {
    identical(self, old self)
  }

  if @tug != :ready or @queue.is_empty() { return }
  pilot = @queue.remove(0)
  if not @pilots[pilot].is_aimed(@tick) {
    choice = first_cloud.choose(@pilots[pilot], @clouds(), @tick)
    @pilots[pilot].take_first_cloud(choice)
    if choice is none { @radio.push(Call { tick: @tick, pilot, news: :no_cloud }) }
  }

  @record(pilot)
  @pilots[pilot].launch()
  @tug = :towing(pilot)
}

// A tow goes where it was aimed, unless that's a cloud that has died. Otherwise it goes to Tow's
// choice, and only a pilot whom no cloud serves says so. Either way, the rest of the route follows.
spec fn has_launched(before: Day, now: Day, index: Int) -> Bool {
  (waiting, towed) = (before.pilots[index], now.pilots[index])
  if towed.flight.phase is not :towed or towed.route.field() != waiting.route.field() {
    return false
  }

  if waiting.is_aimed(before.tick) {
    return towed.route.stops() == waiting.route.stops() and now.radio == before.radio
  }

  rest = waiting.route.stops()[min(1, waiting.route.stops().size)..]
  if is_choice(waiting, before.clouds(), before.tick, none) {
    return towed.route.stops() == rest
      and now.radio == before.radio + [Call { tick: before.tick, pilot: index, news: :no_cloud }]
  }

  some(:cloud(cloud)) = towed.route.first_stop() else return false
  trial = first_cloud.towed_toward(waiting, cloud)
  is_choice(waiting, before.clouds(), before.tick, cloud)
    and towed.route.stops() == trial.route.stops() + rest
    and identical(towed.flight, trial.flight)
    and identical(towed.task, trial.task)
    and now.radio == before.radio
}

fn Day.bring_tug_back(edit self) {
  // It flies from the release to home at 30 m/s through the air, and takes two minutes at least.
  claim if old @tug is :towing(pilot) and @pilots[pilot].flight.phase is not :towed {
    release = @pilots[pilot].flight.fix.at
    @tug is :returning(_, _, due)
      and due - @tick == max(ticks_between(@world.wind, 30, release, @world.home().at), minutes(2))
  }

  // The queue waits for it until it's due, and no longer.
  claim if old @tug is :returning(_, _, due) {
    @tug == if @tick < due { old @tug } else { :ready }
  }

  match @tug {
    :towing(pilot) if @pilots[pilot].flight.phase is not :towed => {
      from = @pilots[pilot].flight.fix.at
      way_back = ticks_between(@world.wind, tow.airspeed, from, @world.home().at)

      // Even from overhead, it takes a while to come down.
      @tug = :returning(from, @tick, @tick + max(way_back, minutes(2)))
    }
    :returning(_, _, due) if due <= @tick => @tug = :ready
    else => return
  }
}
