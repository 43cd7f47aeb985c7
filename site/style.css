@import "stet/look";

@palette { color: #e8503a }

:root {
  --slate: #1f3a33;
  --chalk: #eef5ec;
  --faint-chalk: #eef5ec55;
  --paper: #fffaf0;
  --ink: #33262e;
  --red-pen: #c7331f;
  --pink: #ffb3c1;
  --yellow: #ffd23f;
  --gold: #ffb700;
  --old-gold: #855800;
  --font-heading: "Chalkboard SE", "Comic Sans MS", "Comic Neue", casual, sans-serif;
}

body {
  background: radial-gradient(at 50% 30%, #2d5046, var(--slate) 80%) fixed var(--slate);
  color: var(--chalk);
}

/* The room is as wide as it can be while the whole game still fits in the window. */
main {
  display: grid;
  grid-template-columns: minmax(0, 1fr);
  align-content: center;
  gap: 12px;
  width: min(100%, max(760px, (100dvh - 250px) * 16 / 7));
  min-height: 100dvh;
  margin: auto;
  padding: 10px 16px;
  background: none;
}

main > header {
  display: flex;
  flex-wrap: wrap;
  align-items: center;
  gap: 8px;
  container-type: inline-size;
}

/* The buttons give up their words before the header would wrap. */
@container (max-width: 1020px) {
  main > header > [aria-label="Report card"] span { display: none }
}

@container (max-width: 890px) {
  main > header > button { width: 36px; padding: 0 }
  main > header > button span { display: none }
}

h1 {
  margin: 0 auto 0 0;
  font-size: clamp(1.25rem, 2.4vw, 2rem);
}

/* Three drips hang from the first word. */
h1 em {
  --drip: radial-gradient(closest-side, var(--yellow) 90%, transparent) no-repeat;
  padding-bottom: 0.3em;
  background: var(--drip), var(--drip), var(--drip);
  background-position: 2.5% 92%, 43% 100%, 64% 86%;
  background-size: 0.15em 0.55em, 0.15em 0.7em, 0.14em 0.45em;
  color: var(--yellow);
  font-style: normal;
}

.star { color: var(--old-gold); font-weight: 600 }
.star svg { fill: var(--gold) }

span.star {
  display: inline-flex;
  align-items: center;
  justify-content: center;
  gap: 4px;
}

.rooms {
  display: flex;
  gap: 6px;
}

.rooms button {
  position: relative;
  width: 40px;
  height: 40px;
  border: 2px solid var(--faint-chalk);
  border-radius: 10px;
  font: bold 1.1rem var(--font-heading);
  text-align: center;
}

.rooms button:hover { border-color: var(--chalk) }

.rooms button[aria-current="step"] {
  border-color: var(--yellow);
  background: var(--yellow);
  color: var(--ink);
}

.rooms small {
  position: absolute;
  top: -9px;
  right: -6px;
  min-width: 20px;
  padding: 0 3px;
  border-radius: 10px;
  background: var(--red-pen);
  color: white;
  font-size: 0.7rem;
  line-height: 18px;
}

.rooms .star {
  position: absolute;
  bottom: -7px;
  left: -5px;
  color: var(--ink);
}

.rooms .star svg { width: 20px; height: 20px }

.frame {
  position: relative;
  container-type: inline-size;
  overflow: hidden;
  border-radius: 14px;
  background: var(--paper);
  box-shadow: 0 10px 30px #0006;
  color: var(--ink);
}

.room {
  display: block;
  width: 100%;
  aspect-ratio: 16 / 7;
}

.figures {
  display: flex;
  align-items: center;
  gap: 2px 24px;
  padding: 7px 18px;
  font-weight: 600;
}

.figures > * { margin: 0 }

.figures h2 {
  margin-right: auto;
  font-size: 1.15rem;
}

.figures [role="timer"] {
  min-width: 3.5em;
  font-variant-numeric: tabular-nums;
  text-align: right;
}

.notices {
  display: flex;
  align-items: center;
  gap: 5px;
}

.notices span {
  display: grid;
  place-items: center;
  width: 28px;
  height: 28px;
  border-radius: 50%;
  background: #ece3d0;
  color: #a3977f;
}

.notices .given {
  background: var(--red-pen);
  color: white;
}

/* Over a narrow picture, the figures take two rows. */
@container (max-width: 760px) {
  .figures {
    display: grid;
    grid-template-columns: 1fr auto auto;
    gap: 0 8px;
    padding-inline: 10px;
    font-size: clamp(0.75rem, 4cqw, 0.875rem);
    white-space: nowrap;
  }

  .figures h2 { font-size: 1.1em }
  .figures .state { grid-area: 2 / 1 }
  .figures .star { grid-area: 2 / 2 / 3 / 4; text-align: right }
  .notices { gap: 3px }
  .notices span { width: 22px; height: 22px }
}

.advice {
  margin: 0;
  padding: 10px 18px;
  font-size: 1.1rem;
  text-align: center;
}

.pads {
  position: sticky;
  bottom: 8px;
  display: grid;
  grid-template-columns: 1fr 1fr 2fr auto;
  gap: 10px;
  width: min(100%, 850px);
  margin-inline: auto;
}

.pads button {
  height: 56px;
  border: 2px solid var(--chalk);
  border-radius: 12px;
  background: var(--slate);
  font-weight: bold;
  text-align: center;
  white-space: normal;
  touch-action: none;
  user-select: none;
}

.pads button.held { background: var(--yellow); color: var(--ink) }

/* It's pink, like an eraser, so that it isn't taken for a pad. */
.pads .eraser { padding-inline: 14px; border-color: var(--pink); color: var(--pink) }
.pads .eraser:active { background: var(--pink); color: var(--ink) }

/* The gallery is a page of squared paper, with snapshots stuck to it. */
.gallery {
  display: flex;
  flex-direction: column;
  width: min(860px, 100vw - 16px);
  max-width: none;
  max-height: calc(100dvh - 16px);
  background:
    linear-gradient(#5f8fb422 1px, transparent 0) 0 0 / 22px 22px,
    linear-gradient(90deg, #5f8fb422 1px, transparent 0) 0 0 / 22px 22px var(--paper);
  color: var(--ink);
}

.gallery header {
  display: flex;
  flex-wrap: nowrap;
  align-items: center;
  justify-content: space-between;
  gap: 16px;
}

.gallery header div { outline: none }
.gallery header p { margin: 0 }
.gallery h2 { font-size: 1.7rem }

.grade {
  flex: none;
  width: 84px;
  border: 4px solid;
  border-radius: 52% 46% 55% 48%;
  color: var(--red-pen);
  font: bold 2.4rem / 76px var(--font-heading);
  text-align: center;
  rotate: -10deg;
}

.gallery ol {
  display: flex;
  flex-wrap: wrap;
  justify-content: center;
  gap: 14px 10px;
  max-height: 52dvh;
  margin: 0;
  padding: 14px 0;
  overflow-y: auto;
}

.gallery li {
  display: grid;
  align-content: start;
  margin: 0;
  padding: 7px;
  background: white;
  box-shadow: 0 2px 7px #33262e55;
  font-size: 0.85rem;
  text-align: center;
  rotate: -2deg;
}

.gallery li:nth-child(even) { rotate: 1.5deg }
.gallery canvas { width: 130px; background: #c3d6c0 }
.gallery li:nth-child(3n) canvas { background: #c4e4f0 }
.gallery li:nth-child(3n + 2) canvas { background: #f6e3a8 }

/* The report card's totals and Close button stay in view while its rooms scroll. */
.report-card {
  display: flex;
  flex-direction: column;
  gap: 8px;
  width: min(560px, 100vw - 16px);
  max-width: none;
  max-height: calc(100dvh - 16px);
  padding: clamp(10px, 3vmin, 24px);
  background: var(--paper);
  color: var(--ink);
}

.report-card header {
  display: flex;
  flex-wrap: nowrap;
  align-items: start;
  justify-content: space-between;
  margin: 0;
}

.report-card header div { outline: none }
.report-card h2 { margin: 0 }

.results { margin-inline: -0.625rem; padding-inline: 0.625rem }
.results table { font-variant-numeric: normal }
.results :is(th, td) { padding: 3px 5px; background: white; vertical-align: middle }
.results th { height: 2rem }
.results td { height: 2.625rem }

/* The row under the pointer is shaded, out into the margins. */
.results tr:hover td { background: var(--muted) }
.results tr:hover td:first-child { box-shadow: -0.625rem 0 var(--muted) }
.results tr:hover td:last-child { box-shadow: 0.625rem 0 var(--muted) }

/* The rooms scroll under the headings, whose line is a shadow since a border would scroll too. */
@media screen {
  .results { overflow: auto; scroll-padding-top: 3rem; isolation: isolate; white-space: nowrap }
  .results th { position: sticky; top: 0; z-index: 1; border: none; box-shadow: 0 1px var(--input) }
  .results td { overflow: hidden }
}

@media (pointer: coarse) {
  .results th { height: 2.75rem }
  .results td { height: 3.375rem }
}

.results canvas { width: clamp(44px, 10vmin, 72px); background: #f6e3a8 }

.results button {
  min-height: 44px;
  font-weight: 600;
  text-align: left;
  white-space: normal;
}

.totals {
  display: flex;
  flex-wrap: wrap;
  gap: 0 16px;
  margin: 0;
  font-weight: 600;
}

.totals strong { color: var(--red-pen) }

/* A phone shows part of the room, and follows him across it. */
@media (max-width: 640px) and (orientation: portrait) {
  main { gap: 8px; padding: 8px }
  h1 { width: calc(100% - 40px) }
  main > header { gap: 8px 0 }
  .rooms { margin-right: auto; gap: 4px }
  .rooms button { width: min(40px, (100vw - 116px) / 6) }

  /* It's square, unless that would push the advice and the pads out of the window. */
  .room { aspect-ratio: auto; height: clamp(44vw, 100dvh - 335px, 100vw - 16px) }
  .advice { min-height: 5.8em; align-content: center; font-size: 1rem }
  .pads { grid-template-columns: 1fr 1fr 1.9fr 44px; gap: 6px; font-size: min(1rem, 4.1vw) }
  .pads .pad-melt { padding-inline: 4px }
  .pads .eraser { padding: 0 }
  .eraser .key { display: none }
  .gallery { padding: 12px; gap: 4px }
  .gallery h2 { font-size: 1.3rem }
  .gallery footer { gap: 4px; margin: 0 }
  .gallery footer button { flex: auto; padding-inline: 2px; font-size: 0.8rem }
  .gallery li { font-size: 0.7rem }
  .gallery canvas { width: min(130px, 34vw) }
}

/* A low window, such as a phone on its side, has the pads on either side of the room. */
@media (max-height: 580px) and (orientation: landscape) {
  main {
    --lean: minmax(48px, 1fr);
    --room: minmax(0, calc((100dvh - 140px) * 16 / 7));
    grid-template-columns: var(--lean) var(--lean) var(--room) minmax(72px, 2fr);
    gap: 6px;
    width: 100%;
    padding: 6px;
  }

  main > header { grid-column: 1 / -1; flex-wrap: nowrap }
  h1 { font-size: min(2.6vw, 1.25rem) }
  .rooms button { width: 34px; height: 34px }
  .frame { grid-area: 2 / 3 }
  .figures { gap: 0 10px; padding: 2px 10px; font-size: 0.75rem; line-height: 1.15 }
  .figures > * { white-space: nowrap }
  .figures h2 { overflow: hidden; font-size: inherit; text-overflow: ellipsis }
  .notices { gap: 2px }
  .notices span { width: 20px; height: 20px }
  .advice { min-height: 48px; align-content: center; padding: 2px 10px; font-size: 0.8rem }
  .pads { display: contents }
  .pads button { grid-row: 2; align-self: end; height: 60%; padding: 4px }
  .pads .pad-melt { grid-column: 4 }
  .pads .eraser { grid-column: 4; align-self: start; height: max(44px, 30%); padding: 4px }

  .gallery { padding-block: 8px; gap: 4px }
  .gallery h2 { font-size: 1.1rem }
  .gallery header { margin: 0 }
  .gallery header p:is(.best, .star) { display: inline-block; margin-right: 12px }
  .gallery ol { padding: 4px 0 }
  .gallery li { padding: 4px; font-size: 0.7rem; line-height: 1.25 }
  .gallery canvas { width: 64px; margin: auto }
  .grade { width: 56px; font-size: 1.5rem; line-height: 48px }

  /* This keeps the buttons from opening under a thumb that's still tapping a pad. */
  .gallery footer { justify-content: center; margin: 0 }
}
