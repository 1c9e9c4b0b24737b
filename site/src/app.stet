// A game about shepherding a gliding club through one afternoon.
import widgets/tooltips
import ./aiming
import ./views/map { ValeMap }
import ./views/roster { Roster }
import ./views/top_bar { TopBar }

view Page() {
  <div class="page light" on.keydown.escape={aiming.cancel()}>
    <TopBar/>
    <main>
      <ValeMap/>
      <aside>
        <Roster/>
      </aside>
    </main>
    <tooltips.Tooltips/>
  </div>
}
