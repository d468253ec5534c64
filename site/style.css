@import "stet/look";

@palette { color: #1c7395 }

:root {
  --sand: #f1dfae;
  --ink: #0d2b3e;
  --radius: 10px;
  --font-size: 14px;
  --font-heading: "Iowan Old Style", Palatino, Georgia, serif;

  /* The gap around the panels, and how far up the notices stand to clear the controls at the bottom.
     The layouts below give their own. */
  --window-margin: 14px;
  --above-controls: 160px;
}

main.dark, .toasts { --popover: var(--ink); --card: var(--ink); --accent: #24506a; --muted: #24506a; }

html, body { margin: 0; height: 100%; overflow: hidden; background: #1c7395; }

canvas { position: fixed; inset: 0; width: 100%; height: 100%; cursor: crosshair; touch-action: none; }

/* The line that she's drawing, the keys' cross and the walker lie over the map. These sizes are in cells. */
.sketch { position: fixed; inset: 0; width: 100%; height: 100%; opacity: 0.75; stroke-linecap: round; pointer-events: none; }
.sketch.walk { opacity: 1; }
.sketch.swell, .sketch.barge { stroke: white; stroke-width: 0.4; stroke-dasharray: 0.1 1; }
.sketch.jetty { stroke: #d5d5d5; stroke-width: 3.2; }
.sketch .cursor { stroke: white; stroke-width: 0.4; stroke-dasharray: none; filter: drop-shadow(0 0 0.3px black); }
.sketch.river { stroke: #8fe0ee; stroke-width: 1.4; }

/* The panels float over the map, and the gaps between them let the pointer through. */
.overlay {
  position: fixed;
  inset: var(--window-margin);
  display: grid;
  grid-template:
    "almanac almanac  ledger   ledger" auto
    "tools   map      map      map   " 1fr
    "dial    hints    hints    hints " 106px
    "dial    timeline timeline pace  " auto / auto 1fr 50px auto;
  gap: 8px;
  color: white;
  pointer-events: none;
  user-select: none;
}

.panel { padding: 10px 14px; border-radius: 14px; background: #0d2b3ed9; pointer-events: auto; }

.buttons { display: flex; gap: 2px; padding: 5px; }
.buttons > button { color: white; }
.buttons > button[aria-pressed="true"] { color: var(--ink); background: var(--sand); }
.pace { grid-area: pace; place-self: end; }

.almanac {
  grid-area: almanac;
  place-self: start;
  padding: 2px 8px;
  border-radius: 40px;
  background: #0d2b3e70;
  box-shadow: 0 0 60px 55px #0d2b3e70;
}

.almanac h1 { margin: 0; font-size: 30px; font-weight: 400; color: var(--sand); }
.almanac p { margin: 2px 0 6px; }
.date { font-size: 16px; }
.date::first-letter { text-transform: uppercase; }
.news { display: flex; flex-wrap: wrap; gap: 6px; }
.news span { padding: 2px 10px; border-radius: 12px; background: #0d2b3ea6; }

.ledger { grid-area: ledger; place-self: start end; width: 280px; font-size: 13px; }
.panel dl { display: block; margin: 0; }
.panel dl > div { display: flex; align-items: center; gap: 7px; white-space: nowrap; }
.ledger dl > div + div::before, .key dl > div::before { content: ""; width: 8px; height: 8px; border-radius: 50%; background: var(--key); }
.panel :is(dt, dd) { margin: 0; color: inherit; font: inherit; }
.panel dd:last-child { margin-left: auto; font-variant-numeric: tabular-nums; }
.supplied { font-weight: 600; color: var(--sand); }
.in-ridges { --key: #a9c46a; }
.in-transit { --key: #ffc83d; }
.lost { --key: #5b9bd5; }
.shares { display: flex; height: 6px; margin-top: 6px; overflow: hidden; border-radius: 3px; }
.shares span { background: var(--key); }

.key { grid-area: map; place-self: start end; font-size: 13px; white-space: nowrap; }
.key p { margin: 0; }
.key p:first-child { font-weight: 600; color: var(--sand); }
.gained { --key: #ff8a1e; }
.forgone { --key: #e05cff; }
.waterline::before { content: ""; display: inline-block; width: 11px; height: 2px; margin-right: 4px; border-inline: 4px solid; vertical-align: middle; }

.no-gpu { position: fixed; inset: 45% 0 auto; color: white; font-size: 20px; text-align: center; }

.dial { grid-area: dial; place-self: end start; width: 140px; text-align: center; }
.dial [role="slider"] { border-radius: 50%; cursor: grab; touch-action: none; }
.dial p { margin: 4px -8px 0; font-size: 13px; }
.dial svg { display: block; width: 100%; fill: none; stroke-linecap: round; stroke-linejoin: round; }
.dial text { fill: white; font-size: 10px; text-anchor: middle; }
.rim { fill: #1c739566; stroke: #fff6; }
.tick { stroke: #fff8; }
.needle { stroke: #9fe0e899; stroke-width: 1.5; }
.arrow { stroke: var(--sand); stroke-width: 3.5; }

.tools { grid-area: tools; align-self: end; display: grid; justify-items: center; gap: 6px; }
.hint { margin: 0; padding: 3px 12px; border-radius: 14px; background: #0d2b3ea6; text-align: center; }
/* A press on any control takes this hint away, so it has a row in which that moves nothing. */
.hint.keys { grid-area: map; place-self: end center; }

.timeline { grid-area: timeline; align-self: end; align-items: center; }
/* The marks run between the two places where the thumb's middle stops. */
.track { --thumb: 16px; position: relative; flex: 1; min-width: 0; height: 32px; margin-inline: 6px; }
.track > * { position: absolute; }
.track svg { top: 4px; left: calc(var(--thumb) / 2); width: calc(100% - var(--thumb)); height: 24px; overflow: visible; }
.track input { width: 100%; height: 100%; margin: 0; padding: 0; appearance: none; background: none; cursor: pointer; touch-action: none; }
.track input::-webkit-slider-thumb { appearance: none; box-sizing: border-box; width: var(--thumb); height: var(--thumb); border: 3px solid white; border-radius: 50%; background: #0d2b3e80; }
.track input::-moz-range-thumb { box-sizing: border-box; width: var(--thumb); height: var(--thumb); border: 3px solid white; border-radius: 50%; background: #0d2b3e80; }
.compare { display: flex; align-items: center; gap: 6px; padding-inline: 6px; white-space: nowrap; }
.compare:has(:disabled) { color: #fff8; }
.years { fill: #fff5; }
.gale { fill: #9fe0e8; }
.change { stroke: #ffc83d; stroke-width: 2; vector-effect: non-scaling-stroke; }
/* A short wait isn't worth a flash of words. */
.catching-up { grid-area: map; place-self: center; }
.catching-up p { transition: opacity 0.1s 0.15s; @starting-style { opacity: 0; } }
/* The margin leaves room for Compare's key. */
.other-tab { grid-area: map; place-self: start center; max-width: 350px; margin-right: 240px; font-size: 14px; }
.other-tab p { margin: 0; padding: 4px 12px; border-radius: 14px; color: var(--ink); background: #ffc83d; }

.toasts { --toasts-inset: auto var(--window-margin) var(--above-controls) auto; }

/* ## Layouts
   A window is narrow up to 860px across, and short up to 500px high. It's small if it's either, and
   large if it's neither. Where two blocks apply, the later one wins. */

/* In a large window the tools stand over the compass, and their hints beside it. The middle is kept
   clear, since that's where Hook Bay's spit closes the bay. */
@media (width > 860px) and (height > 500px) {
  .tools { display: contents; }
  .tools .buttons { grid-area: tools; place-self: end start; flex-direction: column; }
  .tools .buttons > button { justify-content: start; }
  .tools .hint, .hint.keys { grid-area: hints; place-self: end start; }
  .hint.keys { margin-bottom: 34px; }
}

/* In a short window the timeline goes along the top, where it hides no coast's first ridges. That
   leaves one row of controls at the bottom. */
@media (height <= 500px) {
  :root { --above-controls: 80px; }

  .overlay {
    grid-template:
      "timeline timeline ledger" auto
      "almanac  key      ledger" minmax(0, 1fr)
      "map      map      map   " auto
      "dial     tools    pace  " auto / 1fr auto 1fr;
  }

  .timeline { align-self: start; }
  .almanac { display: flex; flex-wrap: wrap; align-items: baseline; column-gap: 10px; }
  .almanac .news { flex-basis: 100%; margin: 0; }
}

/* In a narrow window the timeline is at the top too, and the tools need a row of their own. */
@media (width <= 860px) {
  :root { --window-margin: 8px; --above-controls: 150px; }

  .overlay {
    grid-template:
      "timeline timeline" auto
      "almanac  ledger  " auto
      "almanac  key     " minmax(0, 1fr)
      "map      map     " auto
      "dial     pace    " auto
      "tools    tools   " auto / 1fr auto;
  }
}

/* A phone on its side is both. It has a short window's top, and a narrow one's bottom. */
@media (560px <= width <= 860px) and (height <= 500px) {
  .overlay {
    grid-template:
      "timeline timeline ledger" auto
      "almanac  key      ledger" minmax(0, 1fr)
      "map      map      map   " auto
      "dial     dial     pace  " auto
      "tools    tools    tools " auto / 1fr auto auto;
  }
}

/* In any small window the words and the panels are smaller, and Compare's key has a place at the top. */
@media (width <= 860px) or (height <= 500px) {
  .almanac h1 { font-size: 18px; line-height: 1.1; }
  .almanac p, .hint, .other-tab { font-size: 12px; }
  .other-tab { max-width: none; margin: 0; }
  /* Their row has room for only one of them. */
  .overlay:has(.other-tab p) .hint.keys { display: none; }
  .ledger { width: 222px; padding: 6px 10px; font-size: 11px; }
  .key { grid-area: key; max-width: 222px; padding: 6px 10px; font-size: 11px; }
  .key dl { display: flex; flex-wrap: wrap; column-gap: 8px; }
  .key dl > div { gap: 4px; }
  .key .waterline { display: none; }
  .dial { width: 104px; }
  .dial p { font-size: 11px; }
}

/* ## Where a layout runs out of room
   Each block mends one thing, from the largest windows down. site/src/tests/layout.tests tries them. */

/* On a laptop with little height, the column of tools shrinks to fit between the news and the compass.
   All else in that column takes 354px. */
@media (width > 860px) and (500px < height < 630px) {
  .tools .buttons > button { height: min((100vh - 354px) / 6, 32px); min-height: 0; padding-block: 0; }
}

/* Six tools with their labels beside them need a wide row, and a touch screen's are wider still. On a
   phone, or where a short window has them beside other controls, the labels go under the icons. */
@media (width <= 600px) or ((861px <= width <= 1020px) and (height <= 500px)) {
  .tools .buttons > button { flex-direction: column; gap: 2px; height: auto; padding: 6px 10px; font-size: 12px; }
}

/* On an upright phone, or a small one on its side, Take back and Compare do the same, to leave the
   timeline some length. */
@media (width <= 480px) or ((width <= 720px) and (height <= 500px)) {
  .timeline > button, .compare { flex-direction: column; gap: 2px; height: auto; padding: 0 6px; font-size: 12px; line-height: 1.2; }
}

/* On an upright phone a notice is nearly as wide as the window, so it has to clear the compass too. */
@media (width <= 480px) {
  :root { --above-controls: 224px; }
}

/* On the narrowest phones, and wider ones if they have a touch screen's larger buttons, New coast
   loses its icon so as to fit beside the compass. */
@media (width <= 350px) or ((width <= 410px) and (pointer: coarse)) {
  .pace > button:not(.icon) { padding: 0 4px; font-size: 12px; }
  .pace > button:not(.icon) svg { display: none; }
}

/* On a small phone the six tools only fit across with less padding. */
@media (width <= 370px) {
  .tools .buttons > button { padding-inline: 5px; }
}

/* On the narrowest phones the account leaves room for the title, and the speeds for the compass. */
@media (width <= 350px) {
  .ledger, .key { width: 192px; padding: 6px; font-size: 10px; }
  .pace > button.icon { width: 32px; min-width: 0; }
}

/* In the shortest windows the compass is smaller, and Compare's key has no room at the top, so it
   stands over the speeds. */
@media (height <= 350px) {
  .dial { padding: 4px 20px; }
  .dial p { margin-inline: -16px; }
  .key { grid-area: pace; }
}

/* The smallest touch screens, either way up, win back the height that their larger buttons take. */
@media (pointer: coarse) and ((width <= 350px) or (height <= 350px)) {
  .pace, .timeline { padding-block: 1px; }
  .almanac .date { margin-block: 0; }
}
