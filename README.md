# Everyone Home by Sunset

This is a game in a web page, in which you look after a gliding club for an afternoon. You have one
towplane and up to six pilots, and each pilot has a task, which is to fly round some turning points
and come home. Gliders have no engines, so they're always sinking. Your job is to send them to the
rising air under white clouds, and to keep each one within a glide of somewhere to land. There are
five days to fly, and the browser keeps your best score for each.

## Running it

You need Stet, and Node 22.15 or later. Run this, and then open http://127.0.0.1:8080.

    stet run --watch

Stet's pages are experimental, and the game has only been tried in Chromium. A day in progress isn't
saved. The browser asks before you leave one, but a crash, or a phone that drops the tab, loses it.

## A first flight

The game opens on First Saturday, with the clock waiting at noon. The pilots are at Lark Down, which
is home, and each has a name tag on the map and a card beside it. Cleo has the shortest task, which
is to round the Viaduct and come back. A day's clouds are the same every time, so you can follow
these steps exactly.

1. Drag Cleo's tag to the cloud just north of Otter Farm. Time stands still while you drag, and a
   label says what would come of letting go: "Climb 914 m at 2.3 m/s".
2. Let go. The clock starts and the towplane takes her up, so press Pause while you plan the rest.
3. Her cloud now has the letter A, with a "+" beside it. Drag the "+" to the middle of the Viaduct's
   circle, where the label says "B: Round the Viaduct at 1,054 m", and let go.
4. She'll need another climb to get home. Drag the "+" to the nearest cloud west of the Viaduct,
   where the label says "C: Climb 999 m at 1.9 m/s", and let go.
5. Press Play or Fast. The dots show where she's going, and the outline round her is the ground that
   she can reach. The radio, which has the newest call at the top, ends up like this:

       12:55 Cleo Home. Put the kettle on.
       12:38 Cleo On final glide to Lark Down.
       12:38 Cleo At cloudbase, pressing on.
       12:21 Cleo Round the Viaduct!
       12:13 Cleo At cloudbase, pressing on.

6. Press "Call it a day", and then "Call them home". The evening shows that she completed her task,
   for 159 points.

If you leave out step 4, a cross on the map shows where she'll run short of height. She diverts to
Otter Farm at 12:29, and has to be fetched. Next time, launch Ada and Bram while she's flying.
"How to play" in the game lists the scoring and the keys, and you can also play by touch.

## The rules

SPEC.md has the idea of the game, and these are the rest of its rules.

### The day

- Time passes in ticks of four seconds, and a glider is compared with the ground at each one.
- The wind is steady all day, and thermals are the only lift. Tows end at 17:00, and lift by 17:25.
- Pilots fly their tasks by themselves, but only stop to climb where you send them.
- A **turning point** is rounded by coming within 1.5 km of it, and only counts in its listed order.
  A task is completed by landing at home after the last one.
- A new launch starts the task again, and **only a pilot's last flight is scored.**
- The **evening** comes when everyone is down and nobody can launch, or when you call it a day.

### Reach and diversions

- A field is **in reach,** and is green, if a straight glide to it stays off the ground. That and
  the **outline** are for the speed that the pilot would glide at now, even in a climb.
- The **margin** is the height that a pilot could lose and still have a glide to some field that
  stays 150 m above the ground all the way. Flying at a ridge uses it up too. A **cross** marks the
  place where it will run out, and the pilot then diverts.
- A pilot diverts to the **best field** of those whose glide stays at least 30 m above the ground at
  every tick. That's home, then any airstrip, then any farm. Among those of one kind, it's the one
  with the most height to spare. So a field can be green and still be passed over.
- A pilot who's landing only takes orders or additions while they have 50 m of margin.

### Tows

- To launch a pilot, press Tow, or drag them from the airfield to where the tow should go. A route
  can be laid on the ground, and the tow makes for its first stop until the release.
- A cloud **serves** a pilot if, towed toward it now and left alone, they'd gain at least 100 m in
  it and wouldn't divert before leaving it.
- If the pilot has no stop as the tow begins, or the first is a cloud that has died, **Tow chooses**
  a cloud in its place, and the rest of the route follows. It takes the nearest to home that serves
  and will last 12 minutes, or else the nearest that serves.
- If it has to choose and no cloud serves, the pilot says "No cloud in reach yet." The tow then
  makes for the next stop if there is one, or else for the first turning point.
- The **towplane flies home** from the release at 30 m/s through the air, in the day's wind, and
  takes two minutes at least. The queue waits for it.

### Orders and routes

- To give an **order,** drag a pilot to a cloud, to a mark in open country, to a turning point, or
  to a field to land there. You can also select them and click a cloud. An ordinary order replaces
  all of their stops.
- An **addition** keeps the stops. Drag the "+" at the end of the selected pilot's route, or hold
  Shift with an order. If the pilot has no stops, adding is an ordinary order.
- A **route** is up to five stops, flown in order. The pilot sets off for the next on the tick at
  which they'd otherwise press on, and after the last they resume their task. Adding a stop changes
  nothing in the flight until those before it are done.
- A **cloud** is done at cloudbase or when it dies, with a call. A later cloud that dies is struck
  off at once, with no call, even on the ground. A **mark** is done on arrival.
- A **turning point** can be a stop if it's still to be rounded on this flight, and for a pilot on
  the ground that's all of theirs. It's done at its zone, whether or not it counts, and is struck
  off if it's rounded sooner. Where a cloud is over the zone, the nearer middle wins.
- A **field** isn't a stop. Adding one says where to land after all the stops, even those that are
  added later, so a full route still takes one. An ordinary order to a stop leaves it. A pilot on
  the ground only takes a field as an addition to a stop, and is otherwise just towed that way.
- Home, Resume, Cancel, calling it a day and a diversion clear the stops, and so does the end of
  tows for a pilot who's still waiting.
- **Undo** takes back stops and added fields, newest first. Taking back a field keeps the stops, and
  restores what was to follow them. Undo leaves a field once the stops that came before it are all
  done, struck off or replaced by an ordinary order, and it never takes back Home or an ordinary
  order to land. Tow's choice stands in for a dead first cloud, so a field that was added after that
  cloud can still be taken back.

### Hurrying

- **Hurry** trades height for time. A pilot who's hurrying glides 6 m/s faster through the air and
  sinks 0.5 m/s faster, so their outline shrinks, but their climbs are the same. The button turns
  that on or off from the next tick, and changes nothing else.
- The button is on the card of a pilot who's gliding or circling. There's none on the ground, on tow
  or in a landing, and the H key does nothing then.
- Each flight begins with Hurry off. Orders, stops and turning points leave it on, and calling it a
  day turns it off.
- A **diversion turns it off** too, since a hurried glide might get to no field. So the margin is
  always for the usual speed, and a hurrying pilot may divert to a field that wasn't green. Pressing
  Hurry doesn't change the margin and is never refused for want of height, but a hurried glide uses
  the margin up sooner.
- A **final glide** is hurried too, and only begins once it keeps 150 m at that speed. It's flown
  as it was begun unless an order breaks it off. So a pilot who's landing with too little margin to
  take orders finishes it at that speed, even if you call it a day.

### What the page shows

- A **label** says just what then happens, if no other order is given. A diversion before the last
  stop is done gives "Too low", even if it's to the field that's being added. An added stop's label
  has its letter, even if that's A, and a field's has none.
- Everyone's stops are lettered on the map, from A. The selected pilot's dots, cross and **chart**
  of height follow their whole route, after any wait for a tow and on to any field. The others' dots
  show their next leg. Labels, dots, crosses and the chart all allow for Hurry.
- A **card names the field** whenever its pilot has been told one, even on the ground or in a
  diversion. That takes the place of the task's length, and may cut turning points' names short.
- A pilot who drifts off the map leaves their **name tag** at its edge, which can be dragged too.
- The **tip** lies on the map, under the letters, the "+", labels and calls. In a small window, or
  beside a map that's under 720 pixels wide, it has a place off the map, which shows the day's
  outlook when there's no tip.
- **The map and the cards stay put** while a day is flown. The tip, the chart and the radio keep
  their room, and a card is always three lines.
- **On its side,** a phone keeps the top bar and the whole map in view, and the tip and the cards
  scroll beside the map. So does any window that's wider than it's high, and at most 900 pixels wide
  or 500 high. At 500 high or less, the game's title is left out. A swipe on the map never scrolls.

### Controls

- **Choosing a day** asks first if the clock has left noon and it isn't yet evening. The clock waits
  for the answer. Enter, Space and Escape give "Keep flying", which closes the list of days too.
- An order that a key aims with Shift held stays an addition until it's given or dropped.
- **A held key** counts once, apart from the arrows and the keys that step through clouds, turning
  points and fields. A double click is two presses.

## What's proved

`stet prove` proves these for every input. All but the last are about the simulation, a tick at a
time, and not about the page. They don't rule out a panic, and they take the sums for wind, distance
and slope on trust.

- **Safety.** A glider is never below the ground, and only stops in a field. On tow it has a field
  in reach, and from the release until it begins to land it has a margin. Off the tow it only gains
  height in a rising thermal, and never above cloudbase.
- **Reach.** The outline, the fields in reach and the margin come from the same glides that the
  pilot flies, with their own glider, in the day's wind. The fields, the margin and the outline's
  corners are exact, and there's a corner toward every field. Unless a side of the outline spans
  half a degree or less, it's at most 1.5 km long, and a glide to its middle ends within 50 m of the
  ground.
- **Diversions.** A pilot who's gliding or circling diverts exactly when their next move would take
  the margin below zero. There's always a field that leaves 30 m, and they go to the best one.
- **Landings.** Any other landing is where they were sent, or at home after the last turn. Unless an
  order breaks it off, a landing keeps 30 m to its field and comes straight down at 4 m/s or less.
- **Hurrying** changes speed and sink by just what the rules say, and leaves climbs alone. Turning
  it on or off changes nothing else about that pilot or any other. No order or Undo changes it, and
  as time passes it stays as it was set until the pilot diverts or is down.
- **Routes** have at most five stops. In flight they're flown in order, and none is skipped, apart
  from a dead cloud. A pilot with a stop to do only lands by diverting, which clears them all. An
  addition changes nothing in the flight until the stops before it are done.
- **Orders.** A pilot who's landing takes one exactly when they have 50 m of margin. Anyone else
  who's in the air or can be towed always does, unless it's a sixth stop. An ordinary order replaces
  the stops, an addition goes after them, and neither changes another pilot.
- **Undo** straight after an addition leaves a pilot who had a stop just as they were. It never
  takes off both a stop and a field, and does nothing to a pilot with no stops.
- **Tasks.** A turning point counts exactly when it's next and the glider is in its zone. A task is
  complete exactly when all are rounded and the glider has stopped at home, and a launch starts it
  again.
- **The day.** Everyone in the air flies exactly one tick for each of the day's. No tick or order
  changes a pilot who has landed out or completed their task, and no thermal outlasts the end of
  lift. The list to fetch has just those who landed away from home, once each, with their fields.
- **Tows.** One glider is on tow at a time. The queue only has pilots who can launch, once each, and
  is empty once tows end. The towplane's return, Tow's choice and its call follow the rules above.
  So if any cloud serves, a pilot who's left alone after Tow climbs 100 m before any diversion.
- **Asking first.** Nothing on the page calls it a day without a yes. Nothing begins a day without
  one either, unless it has found that no day is under way.

## What's only tested

`stet test` checks the rest, and needs Chromium for the page.

- **The sums and figures that the claims trust** are compared with answers worked by hand. They
  include the ranking of fields, the sizes of a zone and a thermal, and when tows and lift end.
- **An outline between its corners** is out by less than 150 m of height, and the worst that a wide
  search found was 89 m. A field is inside it exactly when it's in reach, but for errors too small
  to see.
- **Flying.** Tests cover the exact place that a pilot steers for, the rate of a climb, the radio
  calls, Cancel, calling it a day and the scores. Every task can be completed, none completes
  itself, and pilots who are given random orders are all down by sunset.
- **Tows.** Tests cover that a pilot who asks for one gets it, the order of the queue and what
  becomes of a route in it, a tow's course and height, and that the day checks on the towplane at
  every tick. They also cover finding the clouds in the sky, and telling whether one has died.
- **Slow models** check Tow's choice, random routes, and which addition Undo takes after time has
  passed or other orders have come. Whole days are compared with recorded flights.
- **Labels, warnings, dots and crosses** are compared with flights that are flown to the end.
- **The page.** Tests follow the first flight above. They cover the controls, what's shown, whether
  a day is under way, and the layout from 320 by 568 to 1366 by 1180. Touch is Chromium's emulation.
  No test guards the game's speed, and what's drawn over the tip was only checked by eye.

Wherever the compiler can't prove an index, a sum or a plain `require`, such as that only a soaring
glider is told to circle, the game checks it as it runs, and panics if it fails.

## The code

The program is in site/src, and `stet release` writes it to site/dist as a static site.

- **rules/** is the simulation, with no vars or views. Start at day.stet, which has the pilots and
  the towplane. A pilot (pilot.stet) has a flight, a task and a route, which an order changes.
  pilot/tick.stet flies them for a tick, and forecast.stet flies a copy of them ahead.
- **club/** has the map and the five days.
- **game.stet** and **aiming.stet** hold the page's state, and words.stet puts it into words.
  **paint/** draws on the canvas, **views/** is the markup, and site/style.css has the layouts.

Tests sit beside what they test. Those in rules/ fly over a small, flat country, those in club/ fly
over the real map, and the rest mostly play the page. The steps that they share are in
rules/fixtures.tests, club/flying.tests and playing.tests.

The page uses Stet's look, icons, dialogs, tooltips, shortcuts and data table. It leaves out
extra/zoomable, since a drag on the map has to move a pilot and the whole map has to stay in view.
It leaves out toasts, since radio calls are frequent, and belong beside their glider and in a log.
