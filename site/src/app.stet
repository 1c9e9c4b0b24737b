// A game about shepherding a gliding club through one afternoon.
import widgets/dialog
import widgets/tooltips
import ./aiming
import ./game
import ./views/days { DayPicker }
import ./views/evening { Evening }
import ./views/map { ValeMap }
import ./views/outlook { Outlook }
import ./views/radio { Radio }
import ./views/roster { Roster }
import ./views/top_bar { TopBar }
import ./views/traces { Traces }

view Page() {
  <div class="page light" on.keydown.escape={aiming.cancel()}>
    <TopBar/>
    <main class.evening={game.is_evening}>
      <ValeMap/>
      if game.is_evening {
        <Evening/>
        <Traces/>
      } else {
        <aside>
          <Roster/>
          <Outlook/>
          <Radio/>
        </aside>
      }
    </main>
    if game.popup == :days { <DayPicker/> }
    <dialog.ConfirmDialog/>
    <tooltips.Tooltips/>
  </div>
}
