// The day that's being played, and the clock that drives it.
import ./club/season { briefings }
import ./club/vale

pub table Pace | ticks_a_second: F64 {
  paused       | 0.0
  steady       | 8.0
  fast         | 24.0
}

pub var terrain = vale.survey()
pub var day_number = 0
pub var day = briefings[0].begin(@terrain)
pub var pace = Pace.paused

// How far time has run into the next tick, from 0 to 1. It only smooths the picture.
pub var part_tick = 0.0

pub live briefing = briefings[@day_number]
pub live clouds = @day.clouds()

pub fn set_pace(chosen: Pace) { @pace = chosen }

task run_clock {
  run while @pace != :paused and not @day.is_over()

  var last_frame = await Window.next_frame()
  loop {
    now = await Window.next_frame()

    // A hidden tab gets no frames, so a long gap counts as a short one.
    @part_tick += min(now - last_frame, 500.0) / 1000.0 * @pace.ticks_a_second
    last_frame = now
    while @part_tick >= 1.0 {
      @part_tick -= 1.0
      if not @day.is_over() { @day.advance() }
    }
  }
}
