# Changing Turtles

This is a blue lagoon to watch and play with, seen from above and drawn in the browser by WebGPU. Thirty-six remoras hitch rides on turtles, manta rays, reef sharks and a whale shark, which are their hosts. They live on the hosts' scraps, and leap for a better ride when one passes. You can lure the hosts together, trace one remora's journey, and send it to a host of your choice.

## Running it

    stet run      # serves the page at http://127.0.0.1:8080
    stet prove    # proves the claims
    stet test     # runs the tests, some of them in Chromium

To send your first remora:

1. Start `stet run`, and open that address in a browser that has WebGPU.
2. Press P to pause, L to drop a lure, and T to trace a remora. Its card opens.
3. Press H twice, which pins a label to Sickle the reef shark. If the card says that your remora is already riding Sickle, press H once more and read Flint for Sickle below.
4. Press G. The card says "Bound for Sickle" and "60 s left".
5. Press P again. In about a minute at most, the card says that the remora has reached Sickle, or has given up.

The toolbar has buttons for P, L and T, and `?` lists the keys.

## What is proved and what is only tested

**A rule below is proved only if it begins with "Proved".** Among those are the brief's three promises: a remora leaps only when it predicts a catch, each spot holds one passenger, and riders never get more scraps than their host dropped. Where a proof stops short of its rule, the next sentence says so.

The proofs are about records, such as who rides where and how much energy each remora has. They don't reach the screen. **What's drawn, what the card says, and what a tap or a key does are only tested,** for every rule. So is where each animal really is, which is worked out in floating point. That an animal's id or a spot's number is in range is checked at run time.

The tests stage meetings, check each tick of long runs against figures of their own, and compare each remora's choice with a plain model's. That model shares the formula for a rating, which has tests of its own. The page's tests open it on a software GPU, run a twin of its lagoon, and look for each kind of thing where the twin says that it is. They also read its labels and its card. Nothing has run on a real GPU or a real phone, or in any browser but Chromium.

## The rules

### The lagoon

- The lagoon starts the same way at each visit, and only a lure or a trip changes its course.
- It moves in ticks of a sixtieth of a second. You can pause it or run it three times as fast, and switching either off leaves it at its normal pace. A slow frame counts for a tenth of a second at most.
- A day lasts five minutes, and at night the wakes and the corals glow.
- Nobody dies, and food never runs out. The sardines, plankton and seagrass that are drawn only mark where hosts feed.

### Riding and leaping

- A remora judges rides by its recent meals and by the crowd on both hosts. It takes the best one that it can catch at any free spot within six meters, and stays if it's fed or tired.
- **Proved: each spot holds one passenger.** No two remoras have the same spot, or are even sprinting for the same one. That a host's spots are far enough apart is only tested.
- **Proved: a remora that tries for a spot goes just when the spot is free and it predicts a catch.** A catch is a sprint of at most six meters that would meet the spot if the host held its course and speed, and that leaves three ticks' worth of energy to spare. That it sees the spot's true distance and speed, and then does catch a steady host, is only tested. A host can turn, so a leap can miss.
- **Proved: a sprint is paid for.** Each tick of it costs the same energy and buys at most one stride. If the energy runs out, the remora ends up in open water. It lands only on the spot that it leapt for, and only from within 80 mm. That a stride is 80 mm is only tested.
- **Proved: a remora leaves a host only by a leap, or by being scraped off.**
- A sprint that's under way carries on and can land, even if its host sets off for a ledge or its trip ends.
- A remora in open water lives on plankton, which gives it the energy to get aboard again. It makes the same forecast before it tries. No remora is left there for long, and none jumps from place to place.

### Ledges

- Each rider slows its host, on every kind of errand. A host that has carried too many for too long goes to the nearest ledge, and leaves it with nobody aboard.
- **Proved: no host begins to scrape unless a remora is riding it or sprinting for it.** One that's on its way to a ledge chooses to go on for as long as that's so. Otherwise it loses its itch and roams. That it can then be lured and boarded again, that nothing else turns it back, and that it finishes once it has begun to scrape, are only tested.
- **Proved: a host knocks off only its own riders, and only while it's scraping.** That it's at a ledge by then is only tested.
- **Proved: a remora never leaps for a host that's off to a ledge, or for the one that it shuns.** It shuns a host as soon as that one scrapes it off. That this lasts until it has ridden another is only tested.

### Food

- **Proved: riders never get more scraps than their host dropped.** Each bite is shared once, among that host's own riders. Each gains its helping as energy, or as much as it has room for, and the rest sinks. Nothing else feeds a rider.
- **Proved: a bite is shared evenly, unless one of the riders eats first and an even share would be under 1,000 scraps.** That rider then takes 1,000, or the whole of a smaller bite, and the others split the rest evenly. Shares are rounded down.
- **Proved: a remora eats first just when it's on a trip, riding, and short of its full six-meter sprint,** which takes 6,240 energy. That's judged before each bite.
- The card's Meals gauge says "eats first" for all of that time, even if the shares come out even.
- Each rider remembers its own helping as its meal, and no crumbs stream to one that got nothing. That these meals, and those that it sees on other hosts, match the bites is only tested.
- A well fed remora is gold, and a hungry one is silver.

### Lures

- Tap the water to drop a lure, drag it to tow it, and tap it to lift it out. It stops short of the reef, and lasts a minute.
- L drops one in the middle of the view. Shift with an arrow key tows the newest a meter, and repeats while held. X lifts the newest out, one for each press. Those two leave the camera still, and do nothing if there's no lure.
- **Proved: there are never more than three lures.** That a fourth replaces the oldest is only tested.
- A lure has one dashed ring, 12 meters from its float. Inside it, remoras look around sooner and leap for a smaller gain, so a lure in the middle at least doubles the changes of host. The ring shows once the scent has spread that far, in under two seconds, and fades with the last of the bait.
- **Proved: when a change of hosts is counted, each lure within 12 meters of the landing counts it once, and no other lure does,** whether or not its ring shows. That every change is counted, and that nothing else is, are only tested.
- Hosts circle a lure in lanes. The whale shark feeds anywhere inside the ring, and the other kinds only near their lanes.
- Every lured host keeps inside the ring and feeds, if the lure is at most two fifths of the way to the reef. Further out the reef can turn a host off its lane, and a shark, a ray or the whale shark may then spend much of its time outside.

### Tracing

- Tap a remora to see its last two minutes as a bright thread. Its card tells what it's thinking, how far it could sprint and whom it has ridden. A second tap, Escape or the card's cross stops the tracing.
- T traces the remora that has had the most rides, or the first in the cast if several tie. From a traced remora it goes on to the next, and from the last to the first.
- **Proved: tracing another remora, or none, ends a trip. With no trip under way, tracing changes nothing in the lagoon.**
- A faint ring round the remora shows the card's sprint range. During a sprint, a mark shows where it expects to meet its spot.
- A spot glows green when the remora could leap for it now, better ride or not. So a spot that's coming can glow outside the ring, and one that's going may not glow inside it.
- **Proved: a spot is only picked to glow if it's free, on another host that's neither shunned nor off to a ledge, and a catch on the energy that the remora has.** None is while the remora is dazed or sprinting. That the spot is within six meters, and that none is left out, are only tested.

### Trips

- Drag from the traced remora to a host to send it on a trip. The drag draws a line and doesn't pan, and it rings the host that letting go would choose. It sends nobody if it's let go on water or becomes a pinch, or if another remora has been traced meanwhile.
- G, or a button on the card, sends it to the host whose label is pinned. Either way works in a pause. Sending it to the host that it's riding does nothing, and the card has no button for that.
- **Proved: only sending begins a trip, changes its destination or restarts its clock.** That each sending replaces any trip with one to the chosen host, with a fresh minute of the lagoon's time, is only tested.
- **Proved: a sent remora only leaps from its host for a spot that it can catch on its destination,** unless that host is off to a ledge.
- It leaps in the first tick in which it could leap for a spot on its destination, and takes the nearest. It ignores meals and crowding, and doesn't wait to settle in. One that lands on the way can leap again in the next tick.
- In open water, or on a host that's off to a ledge, it otherwise chooses as any remora does. The trip goes on through that, and through a miss or a scraping.
- **Proved: a trip is judged to be over just when the remora is aboard its destination, or has had 60 seconds and isn't sprinting.** That this is judged in every tick, and that only you can end a trip sooner, are only tested.
- Landing on the destination counts as any landing does, even if the remora was already sprinting for it when it was sent. The journey then says "Reached Olive in 18 s", rounded down, in place of "Boarded". It also says when the remora gives up. A trip that's ended by Cancel or by tracing leaves no line. After any trip, the remora chooses for itself again.
- A dashed line leads to a ring round the destination, which may be out of sight. The card says "Bound for Olive" and the seconds left, which are rounded up and stay at 0 during a last sprint.
- The card also gives the first of these that's true: "Sprinting", "Dazed", "Shuns Olive", "Olive is off to a ledge", "Olive is full" (counting spots that others are sprinting for), "Ready" (a spot on her glows), "Too tired" (one would at full energy), and "Out of reach". The hosts move before the remora's next turn, so about one time in 200 the chance that was "Ready" has gone by then.
- Lures help. With one in the middle, at least three quarters of the remoras reach Olive from the opening. Today 34 of the 35 do, and 13 with no lure.

### Labels

- The toolbar can name every host. A host that's off to a ledge always says so, and a lure's label gives its count of changes.
- Hold a finger on a host for half a second to pin a detailed label with its kind, errand and riders. It pins the host that was there when the finger came down, and lifting the finger then drops no lure and traces nobody. A drag, a pinch or a press on a lure pins nothing, and a long press anywhere else is a tap.
- H pins the label to the next host, and after the last to none. It doesn't move the camera. One label is pinned at most, and it follows its host. Escape or the next tap unpins it, as well as doing what it usually does.
- **Proved: pinning or unpinning a label changes nothing in the lagoon.**
- The mouse shows the detailed label of the host that a finger held there would pin, even while another is pinned, and it pins nothing. On a rider it shows the rider's label too, and a click traces the rider.
- **Proved: labels are given places that don't overlap each other, or a square that's kept clear.** That the square is round the traced remora, and that labels are measured rightly, keep near their hosts and don't shake, are only tested.
- A lure's label has first choice, then the pinned one, then the other hosts', and last the one that offers to trace a remora. One that's stuck behind another slides past it once that gains 40 pixels. It may cross that label for a moment, but not in a pause, and it never crosses the traced remora.
- While the pinned host's middle is in the window, even under a panel, its label has to be seen. It stays wholly in the window and clear of the panels, as near its host as it can be, give or take those 40 pixels. It may cross a panel for a moment as it slides. If there's no room for it, keeping clear of the traced remora and the lures' labels comes first. Once the host's middle has left the window, the label follows it out. Other labels may go under the panels.
- **Proved: a label that has to be seen is given a place wholly in the room that the panels leave, unless every such place would cover the square or a label that comes before it.** The room that's worked out is just the space that they leave clear. That this label is the pinned one, that only the lures' come before it, that the panels are measured rightly and given a margin of two pixels, and that it gets to its place without leaving the window, are only tested.

### Pointing and touching

- A tap picks the nearest lure or remora within a fingertip. A pinch or a right click leaves the lures alone.
- To a finger or the mouse, a host is a circle round its middle, which leaves out the tips of its snout and tail. The topmost one counts, even under a rider, and a rider that sticks out past the circle stands for its host.
- A drag that sends the traced remora may start within a fingertip of it, even among neighbors. But a press that would tow a lure does that instead.
- A touch acts only on what was under the finger when it came down. It doesn't press a button that appears or moves there meanwhile, and the next tap on a button works at once.
- The keys work wherever the focus is.

### The view

- Drag, scroll or pinch to look around, or use the arrow keys, + and −.
- After any change in the window's size, the view is at once one that a pinch and a drag could reach, even in a pause. One that's already so stays as it is. Riding along keeps to its own rule instead.
- The card's Ride along button has the camera follow the traced remora, until you pan, zoom out or stop tracing. The remora and its halo stay in the window and clear of the panels, anywhere in the lagoon, at any speed, and however the card grows. The camera moves smoothly, and may take two seconds to get there when it starts, another remora is traced or the window changes.
- It keeps the remora in the middle of the window, unless that's too near a panel or would show more ocean than a drag can. It shows more ocean than that only where it has to. Zooming in is about the remora, and stops while the halo still fits well between the panels.
- The view doesn't jump when you stop riding along, or at the next drag. If it's out past the reef, it stays there. A drag can bring it back but can't take it further out, and zooming out brings it back little by little.

### The panels and the help

- The panels are the title, the card and the toolbar. They fit a phone either way up. In a small window, a trip takes the place of the card's thought, and the button that sends a remora takes the place of its totals.
- The title gives a hint. Until a remora has been sent, that's about sending whenever one is traced. Otherwise it's about lures until one has been dropped, and then about tracing until that's been tried.
- The help puts its keys beside its text in a window that's at least 900 pixels wide, and needs no scrolling at 1280 by 800. In a narrower or a shorter one it may have to scroll.

### Accepted limits

- The panels need a window that's at least 320 pixels tall, and so do the rules for riding along and for the pinned label.
- At about 320 by 320, the panels may leave no room for the remora while you ride along.
- If a panel grows right over the halo, the view may move in one frame, since staying in sight comes before moving smoothly.
- A held Escape closes the help, and then stops the tracing.

## The code

It's all in site/src, and app.stet is the page.

| Folder | What's in it |
|-|-|
| rules/ | The sprint forecast, and the `Manifest`, which keeps the spots and the energy |
| life/ | The simulation. Start with lagoon.stet |
| look/ | The shaders, which cut every shape out of a quad. Start with scene.stet |
| page/ | The camera and how it follows a remora, the pointer, and the panels and labels over the water |

The claims in rules/ are about the manifest. Those in life/ are about how the lagoon uses it in each tick, and life/claims.stet spells out the longer ones. Those in app.stet say that no other code starts a leap, lands a remora, shares a bite or scrapes off a rider.

A file's tests are beside it. They share three files of helpers: life/cast.fakes names the animals, life/lagoon.fakes stages a lagoon, and page/helpers.tests opens the page, works it and reads it back.

The spec functions, life/watcher.tests, the plain models in life/lookout.tests and the tests' own figures repeat the code on purpose. Keep them separate from it, or one slip would change both.

The page uses Stet's look, icons, gestures, shortcuts, tooltips and dialog. It leaves extra/zoomable, which scales a finished picture, since the lagoon is drawn afresh at each zoom and its camera has to follow a fish. It also leaves the tooltips' hover cards for the labels on the water, since those need an element to point at, and an animal is only pixels. Nor are the labels floating panels, which keep inside the window but not clear of each other.
