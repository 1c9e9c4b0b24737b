// A game about shepherding a gliding club through one afternoon.
import widgets/dialog
import widgets/tooltips
import ./aiming
import ./game
import ./keys
import ./rules/day { Day }
import ./views/chart { Chart }
import ./views/days { DayPicker }
import ./views/evening { Evening }
import ./views/help { Help }
import ./views/map { ValeMap }
import ./views/radio { Radio }
import ./views/roster { Roster }
import ./views/tip { Tip }
import ./views/top_bar { TopBar }
import ./views/traces { Traces }

// Nothing on the page ends a day that's under way until the player has said yes.
claim before game.begin_day(_) {
  dialog.confirm returned true or game.has_day_to_lose returned false
}

claim before Day.wind_up(_) { dialog.confirm returned true }

view Page() {
  <div class="page light" on.keydown={keys.press(event)} on.keyup={aiming.hold_shift(event.shift)}>
    <TopBar/>
    <main id="day" class.evening={game.is_evening}>
      <div class="stage"><ValeMap/><Tip/></div>
      if game.is_evening {
        <Evening/>
        <Traces/>
      } else {
        <aside>
          <Roster/>
          <div class="readouts"><Chart/><Radio/></div>
        </aside>
      }
    </main>
    if game.popup == :days { <DayPicker/> }
    if game.popup == :help { <Help/> }
    <dialog.ConfirmDialog/>
    <tooltips.Tooltips/>
  </div>
}
