// How to play.
import widgets/dialog
import widgets/shortcuts
import ../game
import ../keys
import ../rules/clock { last_tow, time_text }
import ../rules/glide { hurry_airspeed, hurry_sink_rate }
import ../rules/landing { height_in_hand, reserve }
import ../rules/report { landing_points, points_a_kilometer, points_a_turn }
import ../rules/route { max_stops }
import ../rules/space { meter }
import ../words

pub view Help() {
  <dialog.Dialog class="help" aria-label="How to play" on.close={game.show(none)}>
    <h2 tabindex="-1" autofocus>"How to play"</h2>
    <div class="rules">
      <Rule title="Launch">
        "Press Tow, or drag a pilot from the airfield to where the tow should go. There's one "
        "towplane, and it stops at {time_text(last_tow)}."
      </Rule>
      <Rule title="Climb">
        "Drag a pilot to a white cloud, or select them and click it. The yellow bar is how long "
        "its lift will last. Gray clouds are dead. Time stands still while you drag."
      </Rule>
      <Rule title="Plan a route">
        "Drag the + at the end of the selected pilot's route to a cloud, a turning point or open "
        "country, or hold Shift as you give an order. They fly up to {max_stops} stops in order, "
        "and then resume their task."
      </Rule>
      <Rule title="Change a route">
        "Add a field to say where to land after the stops. Undo takes back the last stop or field "
        "that you added, and an ordinary order replaces all the stops. A cloud that dies is struck "
        "off."
      </Rule>
      <Rule title="Fly the task">
        "Pilots make for their next turning point by themselves, and only that one counts. Drag "
        "them to open country to steer round a hill. A new launch starts the task again."
      </Rule>
      <Rule title="Hurry">
        "Press Hurry, or H, to trade height for time, and again to stop. The pilot glides "
        "{hurry_airspeed} m/s faster and sinks {(F64(hurry_sink_rate) / F64(meter)).to_fixed(1)} "
        "m/s faster, so their outline shrinks. Climbs are the same, so you can press it in one for "
        "the glide that follows. A diversion turns it off, and the margin allows for that."
      </Rule>
      <Rule title="Keep a field in reach">
        "The outline is the ground that a glider can reach. Its margin is the height that it "
        "could lose and still get to a field with {words.meters(reserve)} to spare all the way."
      </Rule>
      <Rule title="Mind the cross">
        "That's where the margin runs out. The pilot then diverts: home, or else to an airstrip, "
        "or else a farm. The glide has to leave {words.meters(height_in_hand)} to spare all the "
        "way, so a field can be green and still be passed over. They won't listen unless the "
        "margin comes back."
      </Rule>
      <Rule title="Score">
        "{points_a_turn} for each turning point, and {points_a_kilometer} a kilometer for a task "
        "that's completed. Landing at home earns {landing_points(:home)}, and at an airstrip "
        "{landing_points(:airstrip)}. Only a pilot's last flight is scored."
      </Rule>
    </div>
    <details>
      <summary>"Keys"</summary>
      <p>"The number keys select a pilot. Aim with Shift held to add to their route."</p>
      <shortcuts.Sheet commands={keys.commands}/>
    </details>
    <footer><button class="primary" on.click={game.show(none)}>"Close"</button></footer>
  </dialog.Dialog>
}

view Rule(title: Str, children: view()) {
  <div><h3>{title}</h3><p>children()</p></div>
}
