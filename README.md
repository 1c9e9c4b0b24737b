# Everyone Home by Sunset

A game in a web page. You look after a gliding club for an afternoon, with one towplane, up to six
pilots and no other engines. There are five days to fly, and the browser keeps your best score for
each. It's written in Stet, whose pages are experimental, and it has only been tried in Chromium.

    stet run --watch    # serves it at http://127.0.0.1:8080, and needs Node 22.15 or later
    stet test           # the page tests need Chromium
    stet prove
    stet release        # writes the site to site/dist

## Playing

- **Launch** a pilot with Tow, or drag them from the airfield to where the tow should go.
  Tow chooses a first cloud that they can use, if there is one.
- Pilots fly their tasks by themselves, but never stop to climb. **Drag them to white clouds,** or
  select one and click a cloud. Time stands still while you drag, and a label says what would come
  of letting go. You can also drag to open country, to a turning point, or to a field to land there.
- **Plan a route** of up to five stops. Drag the "+" at the end of the selected pilot's route, or
  hold Shift with an ordinary order. Stops are lettered from A. Undo takes back the last stop or
  field that you added.
- **Hurry** trades height for time. It's on the card of a pilot who's gliding or circling.
- A pilot who drifts off the map leaves their **name tag** at its edge, which can be dragged too.
- The **outline** round a glider is the ground that it can reach. The dots are where it's going,
  and a **cross** is where its margin would run out.
- The **evening** comes when everyone is down and nobody can launch, or when you call it a day.

It can be played by touch, or with keys. "How to play" lists those, and the scoring. An order that a
key aims with Shift held stays an addition until it's given or dropped.

**A limit:** a day in progress isn't saved, only the best scores. The browser asks before a day is
left, but a crash, or a phone that drops the tab, loses it.

## Its rules

These are the choices that were made where SPEC.md is silent.

- Time passes in ticks of four seconds, and a glider is compared with the ground at each one.
- A field is **in reach** if a straight glide to it, at the pilot's present speed, stays off the
  ground.
- The **safety margin** is the height that a pilot could lose and still have a glide to some field
  that stays 150 m above the ground all the way. Flying at a ridge uses it up too.
- A pilot diverts to the **best field** of those whose glide stays at least 30 m above the ground at
  every tick. That's home, then any airstrip, then any farm. Among those of one kind, it's the one
  with the most height to spare. So a field can be in reach, and green, and still be passed over.
- A pilot who's landing only takes orders while they have 50 m of margin.
- A cloud **serves** a pilot if, towed toward it now and left alone, they'd gain at least 100 m in
  it and wouldn't divert before leaving it.
- **Tow chooses** as the tow begins. It takes the nearest cloud to home that serves and will last 12
  minutes, or else the nearest that serves. If none does, the pilot says "No cloud in reach yet."
  and is towed toward the first turning point. A tow that you aimed goes where you aimed it, with no
  such call, unless that was at a cloud that has since died. Then Tow's choice takes its place and
  the rest of the route follows. If none serves, the pilot makes the call and the tow makes for the
  next stop, if there is one.
- The **towplane flies home** from the release at 30 m/s through the air, in the day's wind, and
  takes two minutes at least. The queue waits for it.
- A **turning point** is rounded by coming within 1.5 km of it. A task is completed by landing at
  home after the last one, and a new launch starts it again.
- **Only a pilot's last flight is scored,** so a new launch gives up the points of the one before.
- The wind is steady all day, and thermals are the only lift. Tows end at 17:00, and lift by 17:25.

### Routes

- A **route** is up to five stops, flown in order. The pilot sets off for the next on the tick at
  which they'd otherwise press on, and after the last they resume their task. Adding a stop changes
  nothing in the flight until those before it are done.
- A **cloud** is done at cloudbase or when it dies, with a call. A later cloud that dies is struck
  off at once, with no call, even on the ground. A **mark** is done on arrival.
- A **turning point** that's still to be rounded on this flight can be a stop, and for a pilot on
  the ground that's all of theirs. It's done at its zone, whether or not it counts, and struck off
  if it's rounded sooner. Where a cloud is over the zone, the nearer middle wins.
- A **field** isn't a stop. Adding one says where to land after all the stops, even those added
  later, so a full route still takes one. An ordinary order to a stop leaves it.
- A **card names the field** whenever its pilot has been told one, even on the ground or in a
  diversion. That takes the place of the task's length, and may cut turning points' names short.
- **Undo** takes back additions newest first. Taking back a field keeps the stops, and restores what
  was to follow them. Once the stops that came before a field are all done, struck off or replaced
  by an ordinary order, Undo leaves it. Tow's choice stands in for a dead first cloud, so a field
  after that can still be taken back. Undo never takes back Home, or an ordinary order to land.
- An ordinary order replaces all the stops, and with no stops, adding is an ordinary order. Home,
  Resume, Cancel, calling it a day and a diversion clear them, and so does the end of tows for a
  pilot who's still waiting. A pilot who won't take orders won't take additions.
- A route can be laid **on the ground,** and the tow makes for its first stop until the release.
- A **label** says just what then happens, if no other order is given. A diversion before the last
  stop is done gives "Too low", even if it's to the field that's being added. An addition's label
  has its letter, even if that's A, and a field's has none.
- Everyone's stops are lettered on the map. The selected pilot's dots, cross and chart follow their
  whole route, after any wait for a tow and on to any field. The others' dots show their next leg.
- Letters, the "+", labels and calls are drawn over the tip.

### Hurrying

- A pilot who's **hurrying** glides 6 m/s faster through the air, and sinks 0.5 m/s faster. Hurry
  turns that on or off from the next tick, and changes nothing else. Climbs are the same either way.
- Orders, stops and turning points leave it on. Calling it a day turns it off, and each flight
  begins with it off. There's no button on the ground, on tow or in a landing, and H does nothing.
- The **outline and the green fields** are for the speed that the pilot would glide at, so they
  shrink with Hurry, even in a climb. Labels, dots, crosses and the chart allow for it too.
- A **diversion turns it off,** and is flown at the usual speed, since a hurried glide might get to
  no field. So the **margin** is always for the usual speed. Pressing Hurry doesn't change it, and
  is never refused for want of height, but a hurried glide uses it up sooner. A hurrying pilot may
  divert to a field that wasn't green.
- A **final glide** is hurried too, and only begins once it keeps 150 m at that speed. It's flown
  as it was begun unless an order breaks it off. So a pilot who's landing with too little margin to
  take orders finishes it at that speed, even if you call it a day.

### The page

- **On its side,** a phone keeps the top bar and the whole map in view, and the tip and the cards
  scroll beside the map. So does any window that's wider than it's high, and at most 900 pixels wide
  or 500 high. At 500 high or less, the game's title is left out. A swipe on the map never scrolls.
- **The map and the cards stay put** while a day is flown. In a small window, or beside a map
  that's under 720 pixels wide, the tip has a place off the map, which shows the day's outlook when
  there's no tip. The chart and the radio keep their room too, and a card is always three lines.
- **Choosing a day** asks first if the clock has left noon and it isn't yet evening. The clock waits
  for the answer. Enter and Space give "Keep flying", which closes the list of days too.
- **A held key** counts once, apart from the arrows and the keys that step through clouds, turning
  points and fields. A double click is two presses.

## What's proved

The claims are in site/src/rules, apart from those in club/season.stet and app.stet. All but the
last below are about the simulation, a tick at a time, and not about the page's controls or what it
draws. They don't rule out a panic, and they take the sums for wind, distance and slope on trust.
The next section says how those are tested.

- **Gliders.** Each pilot begins the day with their own glider and task, in that day's wind. No
  flight changes its glider, the wind or the ground (season.stet, flight.stet).
- **Reach.** The outline, the fields in reach and the margin are worked out by the same glides that
  the pilot flies. The first two are for the pilot's present speed, hurried or not, and the margin
  is for the usual speed. The fields and the margin are exact (flight.stet, landing.stet).
- **Outlines.** Each corner is as far as a straight glide gets before it meets the ground. The
  corners go once round in order, and there's one in the direction of every field. No side is over
  1.5 km long, and a glide to its middle ends within 50 m of the ground. Those two limits don't
  cover a side that spans half a degree or less as the pilot sees it, as at the end of a ridge. The
  rest of each side is only tested (reach.stet).
- **Safety.** A glider is never below the ground, and only stops in one of the map's fields. On tow
  it always has a field in reach. From the release until it begins to land, it could always glide
  to one at its usual speed with 150 m to spare. Off the tow, it only gains height in a thermal
  that's still rising, and never above cloudbase (flight.stet, pilot.stet).
- **Diversions.** A pilot who's off the tow and not yet landing diverts exactly when their next move
  would take the margin below zero. There's always a field that leaves 30 m, and they go to the best
  of those. That holds on a route, and in a hurry too (flight.stet, pilot.stet).
- **Landings.** A pilot who isn't diverting only lands where they were sent, or at home after the
  last turn. Unless an order breaks it off, a landing glides to its field at least 30 m above the
  ground, comes straight down at no more than 4 m/s, and stops there (flight.stet, pilot.stet).
- **Hurrying.** It adds exactly 6 m/s of airspeed and 0.5 m/s of sink, from the next tick, and
  leaves climbs as they are. Anyone who's off the tow and not yet landing can turn it on or off,
  which changes nothing else about them or any other pilot. As time passes it stays as it was set,
  until a diversion begins or the glider stops. It's never on in a diversion, on the ground or on
  tow (flight.stet, pilot.stet, day.stet).
- **Routes.** A route has at most five stops. A pilot makes for the first that isn't done, or on tow
  for the first. In flight the stops keep their order, and none is skipped, apart from a cloud that
  has died. A pilot who has a stop to do only lands by diverting, which clears them all. Adding a
  stop or a field changes nothing in the flight until the stops before it are done (pilot.stet). The
  exact place that a pilot steers for, with or without stops, is only tested. So are the radio
  calls, and what becomes of a route in the queue.
- **Orders.** A pilot who's landing takes an order exactly when they have 50 m of margin or more.
  Anyone else in the air always does, as does anyone who can be towed, except that nobody takes a
  sixth stop. An ordinary order replaces the stops, and an addition goes after them. No order
  changes another pilot (pilot.stet, day.stet).
- **Undo** straight after an addition, of a stop or a field, leaves a pilot who had a stop just as
  they were. Any Undo takes off the last stop or a field and never both, and does nothing to a pilot
  with no stops, as after Home. Neither Undo nor an order changes Hurry (pilot.stet, day.stet).
  Which addition Undo takes after time has passed or other orders have come is only tested. So is
  what Cancel and calling it a day do to stops and to Hurry.
- **Ticks.** Everyone who's in the air flies exactly one tick for each tick of the day. No tick or
  order changes a pilot who has landed out or completed their task (day.stet).
- **Turning points.** A turning point counts exactly when it's the next on the list and the glider
  is in its zone, whether on tow, gliding, circling or landing. A task is complete exactly when all
  its points are rounded and the glider has stopped at home, and a launch starts it again
  (task.stet, pilot.stet, day.stet).
- **Tows and lift.** No two gliders are on tow at once. The queue only has pilots who can launch,
  once each, and is empty once tows have ended. No thermal outlasts the end of lift (day.stet,
  weather.stet).
- **Tow's choice.** A tow that you aimed keeps its aim, unless its cloud has died. Any other makes
  for the best cloud that serves, and the pilot calls "No cloud in reach yet." exactly when none
  does. The rest of the route follows. So if any cloud serves, a pilot who's left alone after Tow
  climbs 100 m before any diversion (first_cloud.stet, day.stet). Finding the clouds that are in the
  sky, and telling whether the one that you aimed at has died, are only tested.
- **The towplane** is due home after its flight from the release, at 30 m/s in the day's wind, or
  after two minutes if that's longer. It's ready again then, and no sooner (day.stet). That the day
  checks on it at every tick is only tested.
- **The list to fetch** has everyone who landed away from home, once each and with their field, and
  nobody else (report.stet).
- **Asking first.** No handler or task begins a day until the player has said yes to a question, or
  it has found that no day is under way. None calls it a day without a yes (app.stet). The
  question's words, its default answer, and telling whether a day is under way are only tested.

## What's only tested

- **How far an outline can be out.** Its corners are joined by straight lines. A glide to a place on
  such a line clears the ground, or falls short, by less than 150 m of height, which is the reserve.
  A field is inside the outline or on it exactly when it's in reach. club/vale.tests checks the
  first from 500 random positions over the real map, and the second from 1,000, at both speeds. In a
  search of 40,000 at the usual speed, an outline's worst place was typically out by 21 m, and at
  most by 74 m. Moving the worst 80 about to make them worse got to 89 m. A field that's at the very
  limit of reach can be on the wrong side of the line, by too little to see.
- The sums for the wind, for bearings, for distances and for the slope of the ground, the ranking of
  the kinds of field, the sizes of a zone and a thermal, and the times at which tows and lift end.
  The claims share these with the code, so tests compare them with answers worked by hand, and the
  wind with a second model too.
- That the page shows the right pilot's outline, green lights and margin. Tests read them back for
  the first pilot of one day and the last of another, whose gliders differ.
- That a pilot who asks for a tow gets one, the course that it flies toward its aim, and the height
  at which it ends. club/tows.tests also presses Tow for each pilot every five minutes of the five
  days, and compares its choice with a slow model's.
- The rate of a climb, the order of the queue, calling it a day, and the scores.
- That a label says what then comes of its order, and that a diversion is warned of and has its
  cross for the six minutes before it. Tests compare both with flights that are flown to the end.
  club/planning.tests lays 200 random routes, 50 of them for a pilot who's hurrying, and compares
  each addition's label and flight with those of a model player who only gives single orders.
- That a pilot who never hurries flies as they did before there was Hurry. club/season.tests plays
  each day against figures from that version, and again while two of the others hurry at random.
- That Undo takes the newest addition that's left. rules/undo.tests compares it with a model over
  300 random runs of orders and time. club/season.tests plays each day with random additions,
  against figures from the version in which Undo left fields alone.
- That the selected pilot's route, which is flown once for each order, is still right at later
  ticks.
- That every task of every day can be completed, that none completes itself, and that pilots who
  are given random orders are all down by sunset.
- The controls and what the page shows, including drags that are interrupted, and that the keys can
  give every kind of order and addition. No test guards the speed of a drag or of the fast pace.
  Tests read the letters and the "+" from their own canvas, and that it's over the tip was only
  checked by eye.
- That a held key counts once, that the map and its controls fit at sizes from 320 by 568 to 1366 by
  1180, that swipes get to the last card, and that the map and the cards stay put. Touch is
  Chromium's emulation, and no real phone has been tried.

## What's checked as it runs

Wherever the compiler can't prove them, it checks indexes, overflow and each plain `require`: that
only a soaring glider is told to glide, circle or land, that only one on tow follows the towplane,
that a cloud is only tried for a pilot who can launch, that a task's ticks go forward, that a day
begins with everyone on the ground, and that the ground's grid fits the map. Breaking one is a
panic.

## The code

In site/src, rules/ is the simulation, with no vars or views, and club/ has the map and the five
days. game.stet and aiming.stet hold the state, paint/ draws on the canvas, and views/ is the markup.

It uses Stet's look, icons, dialogs, tooltips, shortcuts and data table. It leaves out
extra/zoomable, since a drag on the map has to move a pilot and the whole map has to stay in view.
It leaves out toasts, since radio calls are frequent, and belong beside their glider and in a log.
