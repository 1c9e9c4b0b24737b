// A game about shepherding a gliding club through one afternoon.
import widgets/dialog
import widgets/tooltips
import ./aiming
import ./game
import ./keys
import ./views/days { DayPicker }
import ./views/evening { Evening }
import ./views/help { Help, Tip }
import ./views/map { ValeMap }
import ./views/outlook { Outlook }
import ./views/radio { Radio }
import ./views/roster { Roster }
import ./views/top_bar { TopBar }
import ./views/traces { Traces }

view Page() {
  <div class="page light" on.keydown={keys.press(event)} on.keyup={aiming.hold_shift(event.shift)}>
    <TopBar/>
    <main id="day" class.evening={game.is_evening}>
      <div class="stage"><ValeMap/><Tip/></div>
      if game.is_evening {
        <Evening/>
        <Traces/>
      } else {
        <aside>
          <Roster/>
          <Outlook/>
          <Radio/>
        </aside>
      }
    </main>
    if game.popup == :days { <DayPicker/> }
    if game.popup == :help { <Help/> }
    <dialog.ConfirmDialog/>
    <tooltips.Tooltips/>
  </div>
}
