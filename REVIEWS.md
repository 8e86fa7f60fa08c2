# Reviews

Both bugs below have since been fixed, and the owner has settled the five questions. README.md gives the rules, under "Seeing and touching".

## 2027-01-09, at 52f667e

One bug, which is on phones. None in the rules of the lagoon.

### Bug: on a phone, Ride along loses the remora behind its own card

**Input.** Open the page at 390 by 800. Before the lagoon has moved (press P at once), tap the water at pixel (195, 700), press Trace, which picks Fig, and press Ride along. Then unpause, and watch from 60 to 70 seconds. This was at 10 frames a second.

**The right answer.** Fig stays in sight. README.md says that "the camera can ride along", and seeing the remora is all that the button is for. The tests and style.css both take it that riding along keeps the remora in the middle, clear of the panels.

**What it did.** Fig is behind the card for about ten seconds, with Ride along still on. At 65 seconds nearly all of Domino, whom it's riding, is hidden too, and the middle of the window shows a ledge and other hosts. The hint still says "Drag from Fig to a host", but the card is in the way.

It was also seen in these, set up in the same way:

- At 800 by 390, tap (700, 195), press T 17 times for Wick, and ride along. Wick is hidden from about 30 to 40 seconds.
- At 375 by 553 with no lure, press T twice for Nib, and ride along. Nib is hidden from about 103 to 112 seconds.

To see how common it is, the page's camera was run after each of the 36 remoras for ten minutes, with a lure kept near the reef on the card's side:

| Window | Time spent behind the panels | Longest at a stretch |
|-|-|-|
| 390 by 800 | 11% | 16 s |
| 800 by 390 | 17% | 21 s |
| 667 by 375 | 28% | 35 s |
| 375 by 553 | 37% | 28 s |
| 1280 by 800 | none | none |

With no lure, or one in the middle, it's under 1% at normal speed. In fast forward it's 10% at 667 by 375, even with no lure.

### For the owner to decide

- **Should a pinned label keep out from under the card?** README.md says that labels can go under the panels. At 568 by 320, press L, T and N, wait 8 seconds, and press H 11 times. A second later the card covers most of Olive's label, with her errand and riders, though she's near the middle of the lagoon. At 800 by 390 it covers her riders. A phone has no other way to show those.
- **How short a window should the panels fit?** The shortest that's tested is 320 pixels, but a phone that's held sideways with its browser's bars showing can have less. At 740 by 280, with a trip on the card, the toolbar covers the card's corner and the bottom 7 pixels of "Send to Olive". The words can still be read.

### What was tried, and held

- **The rules,** checked in each tick by life/watcher.tests, over 28 hours of lagoon time and some 4,400 random trips. The lures were absent, in the middle, on a ledge, against the reef, three at a time, and replaced twice a second. No host left a ledge with a rider, none took over 16 seconds to get to one, and no remora was off a host for more than 46 seconds. "Ready" came to nothing 2 times in 475, as README.md says. In 12 more hours, with lures all round the reef, no remora jumped.
- **The page,** in Chromium: Escape and other keys while the help is open during a trip, a double click on Cancel, a drag that's let go on the card, a lure that runs out while it's being towed, a pinch from one point, three fingers, huge turns of the wheel, a window of one pixel, a lost GPU and a hidden tab during a trip, 150 random steps, and 24 minutes of lagoon time in fast forward.
- **The layout:** the fullest card in 18 windows, the help at 1280 by 800, and the labels round a lure at 60 frames a second. Two labels never crossed for more than 11 frames.

It wasn't tried on a real phone or GPU.

## 2027-01-09, a second look, at ed6f758

One more bug, which is on touch screens. The bug above is still open. This review served the built page to Chromium, and sent it touches and keys through the browser's own input.

### Bug: a tap on a remora also presses the card's button that appears under the finger

**Input.** Open the page at 375 by 553 with a touch screen, and press P at once. Drag the water from pixel (100, 150) to (210, 150). Then tap Skip, who is now in plain sight at (333, 323).

**The right answer.** Skip is traced, and its thread and card stay up. README.md says "Tap a remora to see its last two minutes as a bright thread", and "that a tap picks what's under it". There was no card on the screen when the finger came down.

**What it did.** Nobody ends up traced, so there's no thread and no card. The card opens with its Stop tracing button under the finger, and the same tap presses that. Three taps in a row all ended that way.

It was also seen in these, with no drag and no lure:

- At 390 by 800, pause at 89 seconds and tap Burr at (337, 532). Nobody is traced, while a tap 11 pixels to the left traces Burr. A test's tab does the same, with `add_touch_screen`, `finger_down` and `finger_up`.
- At 375 by 553, pause at 28 seconds and tap Wick at (326, 340). Nobody is traced, while a mouse's click there traces Wick.
- At 667 by 375, pause at 20 seconds and tap Wick at (548, 203). Wick is traced, but Ride along is switched on too.

Over half an hour with no lure, 1.7% of the remoras in the window were where one of those two buttons would appear at 375 by 553, 1.3% at 390 by 664, 0.6% at 390 by 800, and 0.4% at 667 by 375.

### For the owner to decide

- **Should pointing at a host that has riders show its label?** README.md says that a mouse shows it by pointing, but a rider within a fingertip comes first. At 1280 by 800, paused at the opening, the middle of Barnaby's shell at (745, 400) says "Trace Tag", and only a band round his edge gives his label. Over 20 minutes, pointing at the middle of a host with riders would have shown its label 37% of the time for the whale shark, 21% for a reef shark, 3% for a ray, and never for a turtle. H still pins it.
- **Should a held Escape stop once it has closed the help?** Press T, H, G and `?`, and hold Escape until it repeats. The help closes, and then the repeat stops the tracing, which ends the trip. The toolbar's keys, X, H and G all ignore repeats.
- **Should turning a phone keep the view within its limits?** At 390 by 800, pinch all the way out, and turn to 800 by 390. The lagoon is then about 240 pixels wide, in empty ocean, which is further out than a pinch can go. The next drag makes the zoom jump back.

### What was tried, and held

- **Keys and the mouse:** scrolling the help by its keys, the shortcuts while it's open, opening it in the middle of a drag, a click or a tap outside it, Escape on a tooltip during a trip, G after Cancel has taken the focus away with it, a capital T, and both mouse buttons at once.
- **Fingers:** a long press on a host, Send and Cancel, a hold that turns into a drag from the traced remora, and a tap on each remora on the right half of the opening in six windows.
- **Screens:** labels round a lure at 60, 144 and 240 frames a second, a night at 2560 by 1080, text that's half as big again, and a pixel ratio of 2. A scratch copy whose clock began a week in still drew properly, and began a trip.
- **Getting stuck,** over two hours with no lure: no host took over 72 seconds to reach its food or went much over two minutes without a bite, no ride lasted over three and a half minutes, and every remora had at least 140 rides.

It wasn't tried on a real phone or GPU, or in any other browser.
