# Changing Turtles

A blue lagoon seen from above, drawn in the browser by WebGPU. Thirty-six remoras hitch rides on turtles, manta rays, reef sharks and a whale shark, and live on their scraps. Each judges its ride by its recent meals and by the crowd, and sprints for a better host when one passes close enough. A well fed remora is gold, and a hungry one is silver. Riders slow a host down, and one that has carried too many for too long goes to a ledge and scrapes them off. A day lasts five minutes, and at night the wakes and the corals glow.

- **Tap the water** to drop a lure. Hosts come to circle it in lanes, and it counts the remoras that change there. Drag it to lead them about, or tap it to lift it out. A lure lasts a minute, and you can have three.
- **Tap a remora** to see its last two minutes as a bright thread. Its card tells what it's thinking, how far it could sprint and whom it has ridden, and the camera can ride along.
- **Drag, scroll or pinch** to look around. The toolbar names the hosts, pauses and fast-forwards, and `?` lists the keys.

To run it:

    stet run      # serves it at http://127.0.0.1:8080
    stet prove    # proves the claims
    stet test     # runs the tests, some of them in Chromium

## The rules that it keeps

Who rides where, and how much energy each remora has, are kept in whole numbers in a `Manifest`. The rest of the code can only change it through its methods. These rules are **proved** of it:

- **Each spot holds one passenger.** No two remoras are on the same spot, or are even sprinting for the same one.
- **A remora leaps only if it predicts a catch.** A leap that it asks for goes ahead exactly when the spot is free, and a sprint of at most six meters, which its energy pays for, would meet the spot if the host held its course and speed. A remora can only land on the spot that it leapt for, and only leaves a host by a leap or by being scraped off.
- **A sprint is paid for.** Each tick of it costs the same, and one that can't be paid for ends in open water. So a remora can still miss a host that turns away.
- **Riders never get more scraps than their host dropped.** Each gets an even share, rounded down, or as much of it as it has room for, and no other remora gets any. Passing time never feeds a rider.

The animals move in floating point, and all of that is **only tested**:

- that the distances and speeds which a remora's forecast is given are the true ones, and that the forecast comes true to within two ticks if the host holds its course;
- that no remora jumps from place to place, and that only a host which is scraping knocks one off;
- that the meals which riders remember come to no more than was dropped;
- that a hungry remora leaves for a richer host, while a fed or a tired one stays;
- that each rider slows its host, that an overloaded host gets to a ledge, and that a lure in the middle at least doubles the changes;
- what the page shows. Tests open it on a software GPU, run a twin of its lagoon, and look for each kind of thing where the twin says that it is. They also read its labels and its card. It hasn't been timed on a real GPU.

## Where the brief was silent

- Nobody dies. A remora in open water lives on plankton, which gives it the energy to get aboard again, and it makes the same forecast before it tries.
- A remora won't leap for a host that's off to a ledge. But if a host sets off for one during the sprint, the remora carries on and can land on it.
- A remora won't leap for the host that scraped it off until it has ridden another.
- Near a lure, remoras look around sooner and leap for a smaller gain.
- Food never runs out, and the sardines, plankton and seagrass that are drawn only mark where hosts feed.
- The lagoon starts the same way at each visit, and goes its own way from the first lure.

## The code

It's all in site/src, and app.stet is the page.

| Folder | What's in it |
|-|-|
| rules/ | The manifest and the sprint forecast, with their claims |
| life/ | The simulation. Start with lagoon.stet |
| look/ | The shaders, which cut every shape out of a quad. Start with scene.stet |
| page/ | The camera, the pointer, and the panels and labels over the water |

The page uses Stet's look, icons, gestures, shortcuts, tooltips and dialog. It leaves extra/zoomable, which scales a finished picture, since the lagoon is drawn afresh at each zoom and its camera has to follow a fish. It also leaves the tooltips' hover cards for the labels on the water, since those need an element to point at, and an animal is only pixels.
