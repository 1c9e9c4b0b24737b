# Everyone Home by Sunset

A game in a web page. You look after a gliding club for an afternoon, with one towplane, up to six
pilots and no other engines. There are five days to fly, and the browser keeps your best score for
each. It's written in Stet, whose pages are experimental, and it has only been tried in Chromium.

    stet run --watch    # serves it at http://127.0.0.1:8080, and needs Node 22.15 or later
    stet test           # the page tests need Chromium
    stet prove
    stet release        # writes the site to site/dist

## Playing

- **Launch** a pilot with Tow, or drag them from the airfield to where the tow should go.
- Pilots fly their tasks by themselves, but never stop to climb. **Drag them to white clouds,** or
  select one and click a cloud. Time stands still while you drag, and a label says what would come
  of letting go. You can also drag to open country, or to a field to land there.
- The **outline** round a glider is the ground that it can reach. The dots are where it's going,
  and a **cross** is where its margin would run out.
- The **evening** comes when everyone is down and nobody can launch, or when you call it a day.

It can be played by touch, or with keys. "How to play" lists those, and the scoring.

## Its rules

These are the choices that were made where SPEC.md is silent.

- Time passes in ticks of four seconds, and a glider is compared with the ground at each one.
- A field is **in reach** if a straight glide to it stays off the ground.
- The **safety margin** is the height that a pilot could lose and still have a glide to some field
  that stays 150 m above the ground all the way. Flying at a ridge uses it up too.
- The **best field** is home, then any airstrip, then any farm. Among those of one kind, it's the
  one with the most height to spare. A pilot will use up those 150 m to get to a better kind.
- A pilot who's landing only takes orders while they have 50 m of margin.
- A **turning point** is rounded by coming within 1.5 km of it. A task is completed by landing at
  home after the last one, and a new launch starts it again.
- The wind is steady all day, and thermals are the only lift. Tows end at 17:00, and lift by 17:25.

## What's proved

The claims are in site/src/rules. They cover calls that return, and don't rule out a panic.

- Each corner of an outline is the last place that a glide in its direction gets to before it meets
  the ground. A glider that's gliding or landing flies a glide that's planned by the same function,
  from its own sink rate and its world's wind (reach.stet, flight.stet).
- No glider is ever below the ground, and one that has stopped is in a listed field. On tow it
  always has a field in reach. From then until it begins to land, it always has a safety margin.
- A pilot diverts exactly when their next move would leave no margin, and then to the best field
  that's in reach. Unless it's broken off, a landing keeps coming down and stops in that field
  (flight.stet, landing.stet).
- A turning point counts exactly when it's the next on the list and the place that's reported is
  in its zone (task.stet). Reporting the glider's place at each tick is only tested.
- No two gliders are on tow at once (day.stet).
- The list to fetch has everyone who landed away from home, with their field, and nobody else
  (report.stet).

## What's only tested

- The sums for the wind and the slope of the ground, the 150 m, and the ranking of the kinds of
  field. The claims share these with the code, so tests compare them with answers worked by hand.
- That the page draws each outline from its own glider. The corners are joined by straight lines,
  120 for the selected pilot and 48 for the others, so beside a ridge the line can be a little out.
  A field's green light comes from a glide to that field itself.
- Climbing, the queue for tows, the previews and warnings, the margin on a card, and the scores.
- That every task of every day can be completed, that none completes itself, and that pilots who
  are given random orders are all down by sunset.
- The controls and what the page shows, including drags that are interrupted.

## The code

In site/src, rules/ is the simulation, with no vars or views, and club/ has the map and the five
days. game.stet and aiming.stet hold the state, paint/ draws on the canvas, and views/ is the markup.

It uses Stet's look, icons, dialogs, tooltips, shortcuts and data table. It leaves out
extra/zoomable, since a drag on the map has to move a pilot and the whole map has to stay in view.
It leaves out toasts, since radio calls are frequent, and belong beside their glider and in a log.
