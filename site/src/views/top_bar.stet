// The title, the weather, the clock and its controls.
import icons { Icon }
import math { pi }
import ../game { Pace }
import ../rules/clock { sunset, time_text }
import ../words

pub view TopBar() {
  <header>
    <hgroup>
      <h1>"Everyone Home by Sunset"</h1>
      <p>"Day {game.day_number + 1}: {game.briefing.title}"</p>
    </hgroup>
    <dl>
      <div><dt>"Wind"</dt><dd>{words.wind(game.briefing.weather.wind)}</dd></div>
      <div><dt>"Cloudbase"</dt><dd>{words.meters(game.briefing.weather.cloudbase)}</dd></div>
    </dl>
    <div class="clock"><Sun/><span role="timer">{time_text(game.time_of_day)}</span></div>
    <div class="segmented" role="group" aria-label="Speed">
      <PaceButton pace={:paused} label="Pause"><Icon name={icons.pause}/></PaceButton>
      <PaceButton pace={:steady} label="Play"><Icon name={icons.play}/></PaceButton>
      <PaceButton pace={:fast} label="Fast"><Icon name={icons.fast_forward}/></PaceButton>
    </div>
    <div class="menu">
      <button class="ghost" on.click={game.show(:help)}>"How to play"</button>
      <button class="ghost" on.click={game.show(:days)}>"Days"</button>
      <button class="ghost" disabled={game.is_evening} on.click={game.call_it_a_day()}>
        "Call it a day"
      </button>
    </div>
  </header>
}

// The sun goes down a quarter circle, from noon to sunset.
view Sun() {
  angle = pi / 2.0 * F64(game.time_of_day) / F64(sunset)

  <svg viewBox="0 0 44 36" width="44" aria-hidden="true">
    <path d="M8 7 A26 26 0 0 1 34 33" fill="none" stroke="#a8a184" stroke-dasharray="2 3"/>
    <circle cx={8.0 + 26.0 * angle.sin()} cy={33.0 - 26.0 * angle.cos()} r="6" fill="#f2a91e"/>
    <path d="M0 35 H44" stroke="#5d7a4c" stroke-width="3"/>
  </svg>
}

view PaceButton(pace: Pace, label: Str, children: view()) {
  <button
    aria-label={label}
    data-tip={label}
    disabled={game.is_evening}
    aria-pressed={game.pace == pace}
    on.click={game.set_pace(pace)}
  >
    children()
  </button>
}
