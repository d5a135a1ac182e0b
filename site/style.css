@import "stet/look";

/* The colors are a field guide's: forest green on warm paper, with a tape measure's yellow. */
@palette { color: #2c6e3f; gray: warm }

:root {
  --radius: 0.7rem;
  --font-size: 1rem;
  --font-heading: "Iowan Old Style", "Palatino Linotype", Georgia, "DejaVu Serif", serif;
  --tape: #f6c744;
  --tape-ink: #33290a;
  --tape-marks:
    linear-gradient(90deg, var(--tape-ink) 1px, transparent 0) 0 100% / 50px 9px repeat-x,
    linear-gradient(90deg, var(--tape-ink) 1px, transparent 0) 0 100% / 10px 4px repeat-x,
    linear-gradient(var(--tape) 0 0) 0 100% / 100% 12px no-repeat;
  --paper: light-dark(#faf7ef, #161512);
}

html, body { background: var(--paper) }

/* A tape measure runs under the top bar. */
.shell > header {
  padding-bottom: 14px;
  border-bottom: 0;
  background: var(--tape-marks), var(--background);
}
@media (width > 48rem) {
  .shell > header { min-height: 4.25rem }
}
/* On a tablet, a judge's or a host's links only fit beside the site's name without their icons. */
@media (48rem < width < 62rem) {
  .shell > header:has(nav > :nth-child(4)) {
    column-gap: 0.75rem;
    .brand { font-size: 0.95rem; white-space: nowrap }
    nav a { padding-inline: 0.55rem }
    nav svg { display: none }
  }
}
@media (max-width: 36rem) {
  .shell h1 { font-size: 1.45rem }
}
@media (width < 24rem) {
  .shell > header { column-gap: 0.5rem }
  .shell .brand { font-size: 0.95rem; white-space: nowrap }
}

h1, h2, h3, p, .team-name { overflow-wrap: anywhere }

/* A grid of cards. A link with the class `covers` makes its whole card clickable. */
.tiles {
  display: grid;
  grid-template-columns: repeat(auto-fill, minmax(min(21rem, 100%), 1fr));
  gap: 1rem;
  padding: 0;
  list-style: none;
}
.tiles > li { --gap: 0.5rem; position: relative; margin: 0 }
.tiles > li:has(.covers:hover) { border-color: var(--primary) }
.covers { color: inherit; text-decoration: none }
.covers::after { content: ""; position: absolute; inset: 0 }

/* A main column, with a narrow one that goes under it on a small screen. */
.with-aside { display: grid; grid-template-columns: minmax(0, 1fr); gap: 1.5rem; align-items: start }
@media (min-width: 60rem) {
  .with-aside { grid-template-columns: minmax(0, 1fr) 20rem }
  .board { grid-template-rows: auto 1fr }
  .board > .tiles { grid-area: 1 / 1 / span 2 }
}
/* Someone who can enter claims needs the items first. */
@media (max-width: 59.99rem) {
  .board.playing { gap: 1rem }
  .board.playing > :is(.standings, .headlines) { order: 1 }
}
.board > .tiles { grid-template-columns: repeat(auto-fill, minmax(min(14rem, 100%), 1fr)) }
.headlines li { align-items: start; font-size: 0.9rem }
.hunts { margin-bottom: 2rem }

.figure { font: 700 1.5rem / 1.15 var(--font-heading); font-variant-numeric: lining-nums }
.entered-as { color: var(--muted-foreground); font-size: 0.875rem }

.centered { align-items: center; justify-items: center; padding-block: 2.5rem; text-align: center }

/* The part of a row that takes the spare room: a title, with small print under it. */
.grow { flex: 1; min-width: 0; overflow-wrap: anywhere }
.grow > small { display: block; color: var(--muted-foreground) }

.back { --gap: 0.3rem; width: fit-content }
.history-link { font-size: 0.875rem }
.bottoms > * { align-self: end }
.short-form { max-width: 30rem }
.short-fields { display: grid; grid-template-columns: 9rem minmax(0, 1fr) 4rem; align-items: start; gap: 0.5rem }
@media (width < 28rem) {
  .short-fields { grid-template-columns: repeat(2, minmax(0, 1fr)) }
  .short-fields > :first-child { grid-column: span 2 }
}
.find-buttons { flex: none; max-width: 100% }
.find-buttons:not(:has(button)) { display: none }
.ideas { --gap: 0.4rem }
.ideas button { border-radius: 2rem }

.callout {
  display: flex;
  gap: 0.5rem;
  padding: 0.5rem 0.65rem;
  border-radius: calc(var(--radius) - 0.2rem);
  background: var(--muted);
  font-size: 0.875rem;
  overflow-wrap: anywhere;
}
.callout a { color: inherit; text-decoration: underline }
.callout svg { flex: none; margin-top: 0.15rem }
.callout.urgent, nav .count { background: var(--tape); color: var(--tape-ink) }

/* A long list of wins mustn't push the losses off the screen. */
.toast { max-height: 38dvh; overflow-y: auto; align-items: safe center }

nav a:has(.count) { position: relative }
nav .count { min-width: 1.25rem; padding-inline: 0.3rem; border-radius: 1rem; font-size: 0.75rem; font-weight: 700; text-align: center }
@media (width <= 48rem) {
  nav .count { position: absolute; top: 0.2rem; inset-inline-start: calc(50% + 0.35rem) }
}

.countdown {
  display: inline-flex;
  align-items: center;
  gap: 0.3rem;
  font-size: 1.4rem;
  font-weight: 700;
  font-variant-numeric: tabular-nums;
}

/* A team's colors are worked out from its mascot's --hue. */
.mascot, .team-colored {
  --team: light-dark(oklch(0.66 0.16 var(--hue)), oklch(0.72 0.14 var(--hue)));
  --team-soft: light-dark(oklch(0.94 0.05 var(--hue)), oklch(0.32 0.05 var(--hue)));
}
.card.team-colored { border-top: 4px solid var(--team) }
.mascot {
  display: inline-grid;
  flex: none;
  place-items: center;
  width: 1.8em;
  height: 1.8em;
  border-radius: 50%;
  background: var(--team-soft);
  font-size: 1.2em;
  line-height: 1;
}
.mascot::before { content: attr(data-emoji) }
.team-name { display: inline-flex; align-items: center; gap: 0.4rem; font-weight: 600 }
.team-name .mascot { font-size: 0.95em }
.mascot-picker { display: flex; flex-flow: row wrap; gap: 0.5rem }
.mascot-picker label { margin: 0; position: relative; font-size: 1.3rem; cursor: pointer }
.mascot-picker :checked + .mascot { box-shadow: 0 0 0 3px var(--team) }
.mascot-picker :focus-visible + .mascot { outline: 2px solid var(--foreground); outline-offset: 4px }

.join-code {
  padding: 0.5rem;
  border: 2px dashed var(--border);
  border-radius: var(--radius);
  font: 700 1.8rem ui-monospace, monospace;
  letter-spacing: 0.08em;
  text-align: center;
  user-select: all;
}

.sign-in { width: 100%; max-width: 24rem; margin-inline: auto }
.signed-out { visibility: hidden }
.sign-in-again { width: 26rem; border: 0; background: none; box-shadow: none }
.sign-in-again[open] { display: grid; gap: 1rem }
.sign-in-again > .row { order: -1 }
.sign-in-again::backdrop { background: var(--background) }
fieldset[name=code] { display: contents }
