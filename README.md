# Changing Turtles

A blue lagoon seen from above, drawn in the browser by WebGPU. Thirty-six remoras hitch rides on turtles, manta rays, reef sharks and a whale shark, and live on their scraps. Each judges its ride by its recent meals and by the crowd, and sprints for a better host when one passes close enough. A well fed remora is gold, and a hungry one is silver. Riders slow a host down, and one that has carried too many for too long goes to a ledge and scrapes them off. A day lasts five minutes, and at night the wakes and the corals glow.

- **Tap the water** to drop a lure. Hosts come to circle it in lanes, and it counts the remoras that change inside its dashed ring. Drag it to lead them about, or tap it to lift it out. A lure lasts a minute, and you can have three: a fourth replaces the oldest. **Shift with an arrow key** tows the newest lure a meter, and repeats while held. **X** lifts the newest out, one for each press.
- **Tap a remora** to see its last two minutes as a bright thread. Its card tells what it's thinking, how far it could sprint and whom it has ridden, and the camera can ride along. A faint ring shows its sprint range, and the spots that it could leap for glow green.
- **Drag from the traced remora to a host** to send it there, and use lures to make the connection within a minute. **G**, or a button on the card, sends it to the host whose label is pinned. On the way it eats first whenever it's tired.
- **Hold a finger on a host** for half a second to pin a label with its kind, errand and riders, which a mouse shows by pointing. **H** pins it to the next host, and after the last to none. Escape or the next tap unpins it, as well as doing what it usually does.
- **Drag, scroll or pinch** to look around. The toolbar names the hosts, pauses and fast-forwards, and `?` lists the keys.

To run it:

    stet run      # serves it at http://127.0.0.1:8080
    stet prove    # proves the claims
    stet test     # runs the tests, some of them in Chromium

## What the owner has settled

- **A forecast takes a host to hold its course and speed,** so a leap can miss, and end in open water.
- **A sprint that's under way carries on** when its host sets off for a ledge, and can still land.
- **A lure has one ring, 12 meters from its float.** It's the ring that's drawn, the one in which changes are counted, and the one in which remoras look around sooner and leap for a smaller gain. A lured whale shark feeds anywhere inside it, and the other kinds only near their lanes.
- **No host begins to scrape unless a remora is riding it or sprinting for it.** One that's on its way to a ledge turns back as soon as there's neither. Its itch is gone, and it roams, and can be lured and boarded again. One that has begun to scrape finishes.
- **The keys that tow and lift a lure leave the camera still,** and do nothing if there's no lure. A towed lure stops short of the reef, as a dragged one does.
- **Looking at a host changes nothing in the lagoon.** One label is pinned at most, and it follows its host. A held finger pins the topmost host that was under it when it came down, even on a rider, and lifting it then drops no lure and traces nobody. A drag, a pinch or a press on a lure pins nothing.
- **The reef can turn a lured host off its lane.**
- **Labels keep clear of the traced remora and of each other,** without jitter. One that's sliding past another may cross it for a moment.

### Seeing and touching

"The panels" are the title, the card and the toolbar.

- **While you ride along, the remora and its halo stay in the window and clear of the panels,** anywhere in the lagoon, at any speed, and however the card grows. The camera may take two seconds to get there when the ride starts, another remora is traced or the window changes, and may show more ocean to do so. It moves smoothly, and doesn't jump when the ride ends or at the next drag.
- **A touch acts only on what was under the finger when it came down.** It doesn't press a button that appears or moves there meanwhile, and the next tap on a button works at once.
- **Pointing shows the detailed label of the host that a finger held there would pin,** even on a rider. The rider's own label shows too, clear of it, and a click traces the rider. Pointing pins nothing.
- **While the pinned host's middle is in the window, even under a panel, its label is wholly in the window and clear of the panels,** and near its host as far as there's room. It may cross a panel for a moment as it slides. If there's no room at all, keeping clear of the traced remora and the lures' labels comes first. Other labels may still go under the panels.
- **After any change in the window's size, the view is at once one that a pinch and a drag could reach,** even in a pause. One that's already so stays as it is. Riding along keeps to its own rule instead.

Two limits are accepted:

- **The panels need a window that's at least 320 pixels tall,** and so do the rules above for riding along and for the pinned label.
- **A held Escape closes the help, and then stops the tracing.**

### What the traced remora can catch

A faint ring round it shows the card's sprint range. A spot glows when the remora could leap for it now, better ride or not: it's free, within six meters, on another host that's neither shunned nor off to a ledge, and the forecast is a catch. So a spot that's coming can glow outside the ring, and one that's going may not glow inside it. Nothing glows while the remora is dazed or sprinting. During a sprint, a mark shows where it expects to meet the spot.

### Trips

- **Sending.** A drag from the traced remora sends it to the topmost host where it's let go. The drag may start within a fingertip of it, even among neighbors, but a lure comes first. It draws a line and doesn't pan, and letting go on water, or pinching, sends nobody. G or the card's button sends it to the host whose label is pinned. Sending it to the host that it's riding does nothing. All this works while paused.
- **A sent remora leaps in the first tick in which it could leap for a spot on its destination,** and takes the nearest. It ignores meals and crowding, and doesn't wait to settle in.
- **Until then it stays aboard,** however good a ride passes. In open water, or on a host that's off to a ledge, it otherwise chooses as any remora does, and the trip goes on. So it does after a miss or a scraping, and a sprint under way always carries on.
- **A sent remora eats first** while it's riding and has less than its full 6.0 m sprint, as judged just before each bite, and its Meals gauge says "eats first". It takes 1,000 scraps from each bite of its host and the other riders split the rest evenly, rounded down, unless an even share would be 1,000 or more anyway.
- **Each rider remembers its own helping as its meal.** What it has no room for sinks, and isn't passed on.
- **Landing on the destination ends the trip,** and counts as any landing does. The journey says "Reached Olive in 18 s", rounded down, in place of "Boarded".
- **After 60 seconds of lagoon time it gives up,** and the journey says so. If it's sprinting then, the trip lasts until that sprint ends.
- **Cancel ends a trip with no line,** and so does tracing another remora, or none. Sending again replaces it, with a fresh minute. After a trip the remora chooses for itself again.
- **The destination is marked on the water.** The card says "Bound for Olive", the seconds left, and the first of these that's true: "Sprinting", "Dazed", "Shuns Olive", "Olive is off to a ledge", "Olive is full" (counting spots that others are sprinting for), "Ready" (a spot on her glows), "Too tired" (one would at full energy), and "Out of reach".
- **"Ready" is about this instant.** The hosts move before the remora's turn in the next tick, so about one time in 200 the chance has gone by then.
- **Until a remora is sent, none of this changes how the lagoon runs.**

## The rules that it keeps

The proofs are about the lagoon's records: who rides where, how much energy each remora has, and which trip is under way. They don't reach the screen. **What's drawn, what the card says, and what a tap or a key does are only tested,** for every rule below. So is where each animal really is, which is worked out in floating point.

### Proved, and where each proof stops

Riding and leaping:

- **Each spot holds one passenger.** No two remoras have the same spot, or are even sprinting for the same one. That a host's spots are far enough apart is only tested.
- **A remora leaps only if it predicts a catch.** When it tries for a spot, it goes if the spot is free and it predicts a catch, and not otherwise. A catch is a sprint of at most six meters that would meet the spot if the host held its course and speed, and that leaves three ticks' worth of energy to spare. (A tick is a sixtieth of a second.) That it sees the spot's true distance and speed, and then does catch a steady host, is only tested.
- **A sprint is paid for.** Each tick of it costs the same energy and buys at most one stride. If the energy runs out, the remora ends up in open water. It lands only on the spot that it leapt for, and only from within 80 mm. That a stride is 80 mm is only tested.
- **A remora never leaps for a host that's off to a ledge, or for the one that it shuns.** It shuns a host as soon as that one scrapes it off. That this lasts until it has ridden another is only tested.
- **A remora only leaves a host by a leap, or by being scraped off.** A host only knocks off its own riders, and only while it's scraping. That it's at a ledge by then is only tested.
- **No host begins to scrape unless a remora is riding it or sprinting for it.** One that's on its way to a ledge chooses to go on for as long as that's so, and otherwise roams and loses its itch. That nothing else turns it back, and that it finishes once it has begun, are only tested.

Food:

- **Riders never get more scraps than their host dropped.** Each bite is shared once, among that host's own riders. Each gains its helping as energy, or as much as it has room for, and nothing else feeds a rider. That the meals which remoras remember, or see on other hosts, match those bites is only tested.
- **A remora eats first exactly when it's on a trip, riding, and short of its full six-meter sprint,** which takes 6,240 energy. If an even share of its host's bite would be under 1,000 scraps, it takes 1,000, or the whole of a smaller bite, and the other riders split the rest evenly. Every other bite is shared evenly. Shares are rounded down.

Tracing and trips:

- **A spot is only picked to glow if the remora could leap for it.** The spot is free, on another host that's neither shunned nor off to a ledge, and a catch on the energy that the remora has. The remora is neither dazed nor sprinting. That the spot is within six meters, and that none is left out, are only tested.
- **A sent remora only leaps from its host for a spot that it can catch on its destination,** unless that host is off to a ledge. That it takes its first chance, and the nearest spot, is only tested.
- **Only sending begins a trip, changes its destination or restarts its clock.** That the trip is to the chosen host, with a full minute, is only tested.
- **A trip is judged to be over exactly when the remora is aboard its destination, or has had 60 seconds and isn't sprinting.** That this is judged in every tick, and that only the viewer can end a trip sooner, are only tested.
- **Tracing another remora, or none, ends a trip. With no trip under way, tracing changes nothing in the lagoon.** That the lagoon runs as it did before there were trips is only tested, against figures that were taken then.

Lures and labels:

- **There are never more than three lures.**
- **When a change of hosts is counted, each lure within 12 meters of the landing counts it once, and no other lure does.** That every change is counted, and that nothing else is, are only tested.
- **Pinning or unpinning a label changes nothing in the lagoon.**
- **Labels are given places that don't overlap each other, or a square that's kept clear.** One may still cross another as it slides to its place. That the square is round the traced remora, and that labels are measured rightly, keep near their hosts and don't shake, are only tested.
- **The room that's worked out round the panels is just the space that they leave clear.** A label that has to be seen is given a place wholly in that room, unless every such place would cover the square or a label that comes before it. That this label is the pinned one, that only the lures' come before it, that the panels are measured rightly and given a margin of two pixels, and that it gets to its place without leaving the window, are only tested.

That an animal's id or a spot's number is in range isn't proved. It's **checked at run time**.

The claims in rules/ are about the `Manifest`, which keeps the spots and the energy. Those in life/ are about how the lagoon uses it in each tick, and those in app.stet say that no other code starts a leap, lands a remora, shares a bite or scrapes off a rider.

### Only tested

life/watcher.tests checks each tick of long runs, with and without lures, against figures of its own. Other tests stage a meeting, or compare each remora's choice with a plain model's. Besides what's named above, they cover:

- that no remora jumps from place to place, or is left in open water for long;
- that a remora takes the best ride that it can catch at any free spot within six meters, by its meals and by the crowd on both hosts, and stays if it's fed or tired. The model shares the formula for a rating, which has tests of its own;
- that each rider slows its host on every kind of errand, and that an overloaded host gets to the nearest ledge and leaves it with nobody aboard;
- that a lure lasts a minute, and in the middle at least doubles the changes;
- that a lured host of any kind keeps inside the ring and feeds, if the lure is at most two fifths of the way to the reef. Further out the reef can block a lane, and a shark, a ray or the whale shark may then spend much of its time outside;
- that the card says what's holding a trip up, and that with a lure in the middle at least three quarters of the remoras reach Olive from the opening. Today 34 of the 35 do, and 13 with no lure;
- that a drag from the traced remora sends it and doesn't pan, and that a pinch sends nobody;
- that a tap picks what's under it, that a pinch or a right click leaves the lures alone, that a held finger pins a label and no other gesture does, that the keys work wherever the focus is, that the panels fit a phone either way up, and that the help needs no scrolling at 1280 by 800;
- that a ride keeps the remora in sight and never lurches, on generated courses in eleven windows as the card grows, and on the page itself on three phones; that a drag afterward doesn't jump; and that a change of window leaves the view within its limits;
- that a finger presses no button that a mouse wouldn't, and that the mouse shows the host that a finger would pin;
- what the page shows. Tests open it on a software GPU, run a twin of its lagoon, and look for each kind of thing where the twin says that it is. They also read its labels and its card. It hasn't been timed on a real GPU, or touched on a real phone.

## Where the brief was silent

- Nobody dies. A remora in open water lives on plankton, which gives it the energy to get aboard again, and it makes the same forecast before it tries.
- A remora won't leap for a host that's off to a ledge.
- A remora won't leap for the host that scraped it off until it has ridden another.
- A lure's ring shows once its scent has spread that far, in under two seconds, and fades with the last of the bait. It counts all the while.
- To a finger, as to the mouse, a host is a circle round its middle, which leaves out the tips of its snout and tail. A rider that sticks out past the circle stands for its host. A long press anywhere else is still a tap.
- H goes on from whichever host is pinned, and doesn't move the camera to it. The mouse can show a second host's details meanwhile.
- A drag that sends a remora ends on a host by that same circle, and the host is ringed before it's let go. "A lure comes first" means that any press which would tow a lure still does. If another remora is traced in the middle of the drag, it sends nobody.
- A remora that lands on the way can leap again in the next tick, and not in that one. One that's sent to the host that it's already sprinting for has reached it when it lands.
- A turtle, a shark or a ray can drop fewer than 1,000 scraps. Riders never get more than was dropped, so a remora that eats first then takes the whole bite. The others get nothing, and no crumbs stream to them.
- The seconds left are rounded up, and stay at 0 during a last sprint. A dashed line leads to the destination's ring, which may be out of sight.
- The card has no button to send a remora to the host that it's riding. In a small window, a trip takes the place of the card's thought, and that button takes the place of its totals.
- The card says "eats first" even on a host whose bites are so large, or whose riders so few, that the shares come out even.
- The help puts its keys beside its text in a window that's at least 900 pixels wide. In a narrower or a short one it may still have to scroll.
- The hint about sending shows whenever a remora is traced, ahead of the one about lures, until one has been sent.
- Labels push one another aside: a lure's first, then the pinned one, then the other hosts', and last the one that offers to trace a remora. One that's stuck behind another slides past it once that gains 40 pixels. It never crosses the traced remora, nor another label in a pause.
- A ride keeps the remora in the middle of the window, unless that's too near a panel or would show more ocean than a drag can. Zooming in during a ride is about the remora, and stops while its halo still fits well between the panels. If a panel grows right over the halo, as it can in a very small window, staying in sight comes before moving smoothly. In a window of about 320 by 320 the panels can leave no room for it at all.
- When a ride ends out past the reef, the view stays there. A drag can bring it back but can't take it further out, and zooming out brings it back little by little.
- The pinned label goes as near its host as it can, give or take those 40 pixels. Once the host's middle has left the window, the label follows it out.
- Food never runs out, and the sardines, plankton and seagrass that are drawn only mark where hosts feed.
- The lagoon starts the same way at each visit, and goes its own way from the first lure.

## The code

It's all in site/src, and app.stet is the page.

| Folder | What's in it |
|-|-|
| rules/ | The manifest and the sprint forecast, with their claims |
| life/ | The simulation. Start with lagoon.stet |
| look/ | The shaders, which cut every shape out of a quad. Start with scene.stet |
| page/ | The camera and how it rides along, the pointer, and the panels and labels over the water |

The page uses Stet's look, icons, gestures, shortcuts, tooltips and dialog. It leaves extra/zoomable, which scales a finished picture, since the lagoon is drawn afresh at each zoom and its camera has to follow a fish. It also leaves the tooltips' hover cards for the labels on the water, since those need an element to point at, and an animal is only pixels. Nor are they floating panels, which keep inside the window but not clear of each other.
