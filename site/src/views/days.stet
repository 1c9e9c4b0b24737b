// Choosing which day to fly.
import widgets/dialog
import ../club/season { briefings }
import ../game
import ../logbook

pub view DayPicker() {
  <dialog.Dialog aria-label="The season" on.close={game.show(none)}>
    <h2>"The season"</h2>
    if game.is_under_way {
      <p class="warning">"Choosing a day abandons the one that's under way."</p>
    }
    <ol>
      for number, briefing in briefings key number {
        <li>
          <button class="plain day" aria-label={briefing.title} on.click={game.choose_day(number)}>
            <strong>"{number + 1}. {briefing.title}"</strong>
            <small>
              {briefing.entries.size.with_noun("pilot")}
              if logbook.best_score(briefing.title) is some(best) { ", best {best.with_commas()}" }
            </small>
            <span>{briefing.outlook}</span>
          </button>
        </li>
      }
    </ol>
    <footer><button on.click={game.show(none)}>"Close"</button></footer>
  </dialog.Dialog>
}

pub view WhatNext() {
  if briefings.get(game.day_number + 1) is some(next) {
    <button class="primary" on.click={game.choose_day(game.day_number + 1)}>
      "Next: {next.title}"
    </button>
  }
  <button on.click={game.choose_day(game.day_number)}>"Fly it again"</button>
  if logbook.best_score(game.briefing.title) is some(best) {
    <span class="muted end">"Your best is {best.with_commas()}."</span>
  }
}
