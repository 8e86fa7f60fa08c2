@import "stet/look";
@palette { color: #1596c4 }

html, body { height: 100%; margin: 0; overflow: hidden; background: #06375c; }
main { color: #f2fbff; background: none; }
canvas { position: fixed; inset: 0; width: 100%; height: 100%; touch-action: none; -webkit-user-select: none; user-select: none; }
.no-gpu { position: fixed; inset: 45% 1rem auto; text-align: center; font-size: 1.2rem; }

:root { --thread: #ff5c9e; --gold: #ffc65c; --trip: #c8ff3d; --faint: #a9d3e6; --edge: 14px; }

.glass {
  position: fixed;
  border-radius: 14px;
  background: rgb(4 36 62 / 0.8);
  backdrop-filter: blur(10px);
  box-shadow: 0 4px 22px rgb(0 20 40 / 0.3), inset 0 0 0 1px rgb(255 255 255 / 0.1);
}
.glass :is(h1, h2, p, dl, dd, ol) { margin: 0; }
.glass small { color: var(--faint); }
.glass button { color: inherit; border: 0; background: none; box-shadow: none; }
.glass button:hover { background: rgb(255 255 255 / 0.14); }
.glass button[aria-pressed="true"] { color: #04243e; background: #bdf1ff; }

/* The traced remora's card */
.passenger { top: var(--edge); right: var(--edge); width: 19.5rem; padding: 0.8rem 1rem; display: grid; grid-template-columns: minmax(0, 1fr); gap: 0.6rem; font-size: 0.85rem; }
.passenger :is(header, footer, li) { display: flex; justify-content: space-between; align-items: center; gap: 0.5rem; }
.passenger header { align-items: start; }
.passenger hgroup { display: block; }
.passenger h2 { font: italic 600 1.45rem/1.2 Georgia, serif; color: var(--thread); }
.passenger .whereabouts { color: inherit; font-size: inherit; }
.passenger .thought { min-height: 2.7em; line-height: 1.35; font-style: italic; color: var(--gold); }
.passenger :is(footer, .trip) button { box-shadow: inset 0 0 0 1px rgb(255 255 255 / 0.3); }
.passenger footer:has(.send) { flex-wrap: wrap; }
.passenger footer:has(.send) small { width: 100%; }
.passenger footer .send { color: var(--trip); }

/* Its trip */
.trip { display: grid; grid-template-columns: auto 1fr auto; align-items: baseline; column-gap: 0.4rem; line-height: 1.3; white-space: nowrap; }
.trip b { color: var(--trip); }
.trip small { font-variant-numeric: tabular-nums; }
.trip .outlook { grid-area: 2 / 1 / 3 / 3; color: inherit; font-size: inherit; }
.trip button { grid-area: 1 / 3 / 3 / 4; align-self: center; }

.gauges { display: grid; gap: 0.15rem; }
.gauges div { display: grid; grid-template-columns: 3.3rem 1fr 5.8rem; align-items: center; gap: 0.5rem; }
.gauges :is(dt, dd) { font: inherit; text-align: right; color: inherit; font-variant-numeric: tabular-nums; }
.gauges dt { text-align: left; color: var(--faint); }
.gauges .bar { height: 6px; border-radius: 3px; overflow: hidden; background: rgb(255 255 255 / 0.15); }
.gauges .bar span { display: block; height: 100%; background: #7fe9ff; }
.gauges div:nth-child(2) span { background: var(--gold); }
.gauges div:nth-child(3) span { background: #c9b3ff; }

/* Its journey, as stops on a line */
.legs { list-style: none; padding: 0; background: linear-gradient(var(--thread), var(--thread)) 4px 50% / 3px calc(100% - 1.5rem) no-repeat; }
.legs li { height: 1.5rem; margin: 0; font-size: 0.8rem; white-space: nowrap; }
.legs li::before { content: ""; flex: none; box-sizing: border-box; width: 11px; height: 11px; border: 2px solid white; border-radius: 50%; background: #04243e; }
.legs li.mishap::before { border-color: var(--gold); background: var(--gold); }
.legs span { flex: 1; overflow: hidden; text-overflow: ellipsis; }

/* The title, the toolbar and the help */
.masthead { top: var(--edge); left: var(--edge); padding: 0.6rem 1rem 0.7rem; display: grid; gap: 0.1rem; font-size: 0.85rem; pointer-events: none; }
.masthead h1 { font: italic 600 1.45rem/1.25 Georgia, serif; letter-spacing: 0; }
.masthead .tally { color: var(--faint); font-variant-numeric: tabular-nums; }
.masthead .hint { color: var(--gold); }

.toolbar { bottom: var(--edge); left: 50%; translate: -50%; display: flex; gap: 2px; padding: 5px; }
.toolbar button { height: 2.5rem; min-width: 2.5rem; padding: 0 0.65rem; border-radius: 10px; }

.help { max-width: min(34rem, 100vw - 2rem); color: #f2fbff; background: #062c4a; }
.help::backdrop { background: rgb(2 24 48 / 0.35); }
.help p { color: inherit; }
.help h2 { font: italic 600 1.45rem/1.25 Georgia, serif; outline: none; }
.help .fed { color: var(--gold); }
.help .go { color: var(--trip); }
.help .thread { color: var(--thread); }
.help .about > * { margin-block: 0 1rem; }
.help .about > :last-child { margin-bottom: 0; }

/* In a wide window the keys go beside the text, so that a laptop shows it all at once. */
@media (min-width: 900px) {
  .help { width: 62rem; max-width: calc(100vw - 2rem); }
  .help[open] { display: grid; grid-template-columns: minmax(0, 1fr) 21rem; column-gap: 2.5rem; align-items: start; }
  .help :is(h2, footer) { grid-column: 1 / -1; }
  .help .keys { margin: 0; }
}

/* In a small window the card can't grow, so a trip takes the place of its thought, and the button
   that sends it takes that of its totals. */
@media (max-width: 700px), (max-height: 560px) {
  .passenger:has(.trip) .thought, .passenger footer:has(.send) small { display: none; }
}

/* On a phone, the card tells only the latest of the journey. It lies along the bottom, or at one
   side if the phone is held sideways, and leaves the middle clear. */
@media (max-width: 700px), (max-height: 480px) {
  :root { --edge: 8px; }
  .masthead h1, .passenger h2 { font-size: 1.15rem; }
  .passenger { gap: 0.35rem; padding-block: 0.55rem; }
  .passenger .thought { min-height: 0; }
  .legs { background: none; }
  .passenger .legs li:nth-child(n + 2) { display: none; }
}
@media (max-width: 700px) and (orientation: portrait) {
  .passenger { inset: auto var(--edge) calc(var(--edge) * 2 + 50px); width: auto; }
}
@media (max-width: 700px) and (orientation: portrait) and (max-height: 620px) {
  .passenger { gap: 0.2rem; padding-block: 0.45rem; }
  .passenger .legs { display: none; }

  /* There's no room for the journey, but how a trip has ended matters more than a thought. */
  .passenger:has(.ending:first-child):not(:has(.trip)) .legs { display: block; }
  .passenger:has(.ending:first-child) .thought { display: none; }
}
@media (max-width: 700px) and (orientation: landscape) {
  .masthead { max-width: 50vw; }
  .passenger { max-width: calc(50vw - var(--edge) - 24px); padding-inline: 0.6rem; }
  .trip { font-size: 0.8rem; }
  .trip button { padding-inline: 0.4rem; }
}
@media (max-width: 340px) {
  .toolbar button { padding: 0 0.4rem; }
}

/* Labels on the water */
.labels { position: fixed; inset: 0; overflow: hidden; pointer-events: none; user-select: none; }
.labels p { position: absolute; translate: -50%; margin: 0; padding: 0.15rem 0.55rem; border-radius: 0.7rem; font-size: 0.75rem; line-height: 1.3; text-align: center; white-space: nowrap; background: rgb(4 36 62 / 0.68); }
.labels small { display: block; font-size: 0.68rem; color: var(--faint); }
.labels .itchy { background: rgb(104 48 8 / 0.78); }
.labels .itchy small { color: #ffdcae; }
.labels .interchange { font-weight: 600; color: #04243e; background: #fff3d6; }
.labels .remora { font-weight: 600; background: #c8155f; }
canvas { cursor: crosshair; }
canvas.over-something { cursor: pointer; }
