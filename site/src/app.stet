// A game about shepherding a gliding club through one afternoon.
import widgets/tooltips
import ./aiming
import ./views/map { ValeMap }
import ./views/outlook { Outlook }
import ./views/radio { Radio }
import ./views/roster { Roster }
import ./views/top_bar { TopBar }

view Page() {
  <div class="page light" on.keydown.escape={aiming.cancel()}>
    <TopBar/>
    <main>
      <ValeMap/>
      <aside>
        <Roster/>
        <Outlook/>
        <Radio/>
      </aside>
    </main>
    <tooltips.Tooltips/>
  </div>
}
