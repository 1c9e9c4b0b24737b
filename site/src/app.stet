// A game about shepherding a gliding club through one afternoon.
import widgets/tooltips
import ./views/map { ValeMap }
import ./views/top_bar { TopBar }

view Page() {
  <div class="page light">
    <TopBar/>
    <main>
      <ValeMap/>
    </main>
    <tooltips.Tooltips/>
  </div>
}
