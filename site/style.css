@import "stet/look";

@palette { color: #f2c744 }

:root {
  --font-heading: "Iowan Old Style", "Palatino Linotype", Palatino, Georgia, serif;
  --radius: 10px;
  --night: #0c1f1a;
  --panel: #142e26;
  --edge: #2a4a3e;
  --ink: #f3efdc;
  --faint: #a9c0ad;
  --gold: #f7cf4f;
  --good: #a5dc62;
  --bad: #ff9678;
  --tug: #7df3ff;
  background: var(--night);
}

body { background: var(--night); }
h1, h2, h3, p, ol, ul { margin: 0; }
ol, ul { padding: 0; list-style: none; }

/* The picture is as large as the window allows, with the panel beside it. */
.game {
  --secondary: var(--edge);
  --border: var(--edge);
  --accent: #386052;
  --panel-width: 20rem;
  --scene-height: max(22rem, 100dvh - 9rem);
  box-sizing: border-box;
  max-width: calc(var(--scene-height) * 40 / 26 + var(--panel-width) + 3rem);
  margin: 0 auto;
  padding: 0 1rem 0.5rem;
  color: var(--ink);
  background: none;
}

.game > header { display: flex; gap: 0.25rem; align-items: center; min-height: 3.5rem; }
h1 { font-size: 1.5rem; color: var(--gold); white-space: nowrap; }
.tagline { margin-left: 0.8rem; color: var(--faint); }
.game > header button:first-of-type { margin-left: auto; }
@media (max-width: 66rem) { .tagline { display: none; } }
main { display: grid; grid-template-columns: minmax(0, 1fr) var(--panel-width); gap: 1rem; align-items: start; }

.stage { position: relative; overflow: hidden; background: var(--panel); border-radius: 14px; }
.scene { position: relative; aspect-ratio: 40 / 26; container-type: inline-size; user-select: none; }
.scene canvas { position: absolute; inset: 0; width: 100%; height: 100%; }
.scene .action { cursor: crosshair; touch-action: none; }

.panel { display: grid; gap: 0.6rem; }
.panel section { display: grid; gap: 0.5rem; padding: 0.8rem 0.9rem; background: var(--panel); border-radius: 14px; }
.brief h2 { font-size: 1.3rem; }
.brief .number { color: var(--gold); }
.brief p { color: var(--faint); }
.facts { display: flex; flex-wrap: wrap; gap: 0.3rem; font-size: 0.8rem; }
.facts li { padding: 0.1rem 0.55rem; border: 1px solid var(--edge); border-radius: 1rem; }

.weights { display: grid; grid-template-columns: repeat(4, 1fr); gap: 0.35rem; }
.weights button {
  display: grid;
  grid-template-rows: 1.7rem auto auto;
  gap: 0;
  place-items: center;
  justify-content: center;
  padding: 0.35rem 0;
  line-height: 1.25;
  border: 1px solid var(--edge);
  border-radius: 10px;
}
.weights button[aria-pressed="true"] { background: #f7cf4f22; border-color: var(--gold); }
.weights small { color: var(--faint); }
.bag { width: var(--size); height: var(--size); background: radial-gradient(circle at 35% 30%, #fffa, #fff0 35%), var(--bag); border-radius: 50%; }
.bag-pebble { --bag: #9fd4f5; --size: 0.9rem; }
.bag-lime { --bag: #b5e336; --size: 1.1rem; }
.bag-mango { --bag: #ff9d2e; --size: 1.3rem; }
.bag-coconut { --bag: #e0523f; --size: 1.5rem; }

.slider { display: grid; grid-template-columns: 3rem 1fr 2.6rem; gap: 0.4rem; align-items: center; }
.slider input { width: 100%; min-width: 0; accent-color: var(--gold); }
.slider.ignores-pointer { pointer-events: none; }
.slider b { text-align: right; font-variant-numeric: tabular-nums; }
.moves { display: flex; gap: 0.5rem; }
.moves button { flex: 1 1 0; min-height: 2.5rem; font-size: 1rem; font-weight: 700; }
.moves .tug { color: var(--night); background: var(--tug); }
.moves .tug:hover { filter: brightness(1.1); }
.tug-plan { display: grid; grid-template-columns: 1.5rem 1fr; gap: 0.4rem; align-items: center; font-size: 0.85rem; line-height: 1.3; }
.tug-plan .bag { justify-self: center; }
.tug-plan p { display: grid; color: var(--faint); }
.tug-plan b { color: var(--tug); }

.tags { position: absolute; inset: 0; pointer-events: none; }
.tags li {
  position: absolute;
  display: flex;
  gap: 0.25em;
  align-items: center;
  padding: 0.1em 0.5em;
  font-size: clamp(0.55rem, 1.15cqw, 0.9rem);
  font-weight: 700;
  line-height: 1.3;
  white-space: nowrap;
  background: var(--night);
  border-radius: 1em;
  translate: -50% 0;
}
.tags .weak { color: #ffd9cc; background: #8c2413; }
/* A tag steps aside, just as far as it has to, so as not to hide a dangling weight. */
.tags .keeps-left { translate: min(-50%, var(--room) - 100%) 0; }
.tags .keeps-right { translate: max(-50%, -1 * var(--room)) 0; }
.tags li:has(.order) { padding-left: 0.1em; }
@container (max-width: 34rem) { .tags .unit { display: none; } }
.order {
  display: inline-grid;
  place-items: center;
  width: 1.3em;
  height: 1.3em;
  font-weight: 700;
  line-height: 1;
  color: var(--night);
  background: var(--gold);
  border-radius: 50%;
}

.narrator { display: flex; flex-wrap: wrap; gap: 0.4rem 0.75rem; align-items: center; min-height: 4.5rem; padding: 0.5rem 1rem; }
.narrator p { display: grid; flex: 1 1 18rem; }
.narrator strong { font-size: 1.1rem; }
.narrator p span { color: var(--faint); }
.narrator p .advice { color: var(--gold); }
.narrator.glad strong { color: var(--good); }
.narrator.sorry strong { color: var(--bad); }
/* These keep to one row. So if the call's caption moves them up or down, the second half of a double
   press can't land on another. */
.onward { display: flex; gap: 0.75rem; }
.onward button { height: auto; padding-block: 0.3rem; line-height: 1.1; white-space: normal; touch-action: manipulation; }

.report { font-variant-numeric: tabular-nums; }
.report h3 { font-size: 0.95rem; }
.report b { text-align: right; white-space: nowrap; }
.report small { color: var(--faint); }
.bar { display: grid; grid-template-columns: 3.4rem 1fr 2.8rem; gap: 0.4rem; align-items: center; }
.track { height: 0.7rem; overflow: hidden; background: var(--night); border-radius: 1rem; }
.track div { height: 100%; background: var(--gold); }
.pull .track div { background: var(--good); }
.holding .track div { background: var(--bad); }
.bends, .legend { display: grid; gap: 0.3rem; font-size: 0.85rem; }
.bends { padding-top: 0.5rem; border-top: 1px solid var(--edge); }
.bends li, .legend li { display: grid; grid-template-columns: 1.2rem 1fr auto; gap: 0.4rem; align-items: center; }
.bends .weak { color: var(--bad); }
.sawing { display: flex; justify-content: space-between; padding-left: 1.6rem; font-size: 0.85rem; color: var(--faint); }
.limb { width: 1.1rem; height: 1.1rem; background: var(--bark); border: 2px solid #0007; border-radius: 50%; }
.limb-smooth { --bark: #eadfc2; }
.limb-rough { --bark: #b9733b; }
.limb-mossy { --bark: #86b83a; }
.limb-cracked { --bark: linear-gradient(110deg, #c9a27c 42%, #24120c 44% 56%, #c9a27c 58%); }

.stars { font-size: 1.1rem; letter-spacing: 0.08em; color: #ffffff38; white-space: nowrap; }
.stars .earned { color: var(--gold); }
.narrator .stars { font-size: 1.7rem; animation: pop 500ms ease-out; }
@keyframes pop { from { scale: 0; } 70% { scale: 1.25; } }
@media (prefers-reduced-motion: reduce) { .narrator .stars { animation: none; } }

.notebook { width: min(42rem, 100vw - 1rem); max-width: none; color: var(--ink); background: var(--panel); border: 1px solid var(--edge); border-radius: 16px; }
.notebook header { display: flex; align-items: center; justify-content: space-between; }
.notebook h2 { font-size: 1.4rem; }
.notebook h3 { font-size: 1.1rem; }
.notebook > * + * { margin-top: 0.8rem; }
.steps { display: grid; gap: 0.5rem; padding-left: 1.3rem; color: var(--faint); list-style: decimal; }
.steps b { color: var(--gold); }
.notebook .shortcuts { display: block; columns: 15rem; column-gap: 2rem; }
.map { display: grid; grid-template-columns: repeat(auto-fill, minmax(min(10.5rem, 45%), 1fr)); gap: 0.5rem; }
.map button {
  display: grid;
  gap: 0.1rem;
  justify-content: start;
  width: 100%;
  height: 100%;
  padding: 0.7rem 0.8rem;
  text-align: left;
  white-space: normal;
  color: white;
  background: linear-gradient(150deg, #0c1f1ab0, #0c1f1a50), linear-gradient(var(--zenith), var(--haze));
  border-radius: 10px;
}
.map button:hover { filter: brightness(1.2); }
.map button[aria-current="true"] { box-shadow: inset 0 0 0 2px var(--gold); }
.map .wild { grid-column: 1 / -1; }
.sky-dawn { --zenith: #4f93a8; --haze: #d9a85c; }
.sky-noon { --zenith: #3b8fd0; --haze: #58a53c; }
.sky-mist { --zenith: #6c979b; --haze: #8fb09a; }
.sky-dusk { --zenith: #45417e; --haze: #e07f52; }
.sky-night { --zenith: #08122b; --haze: #2d527a; }

/* Its size is in presses.stet. */
.shield { position: fixed; translate: -50% -50%; touch-action: manipulation; }

/* On a phone that's held upright, only the name and the facts come between the caption and the
   controls, so that Throw stays on the screen. */
@media (max-width: 46rem) and (orientation: portrait) {
  .game { max-width: none; padding-inline: 0.5rem; }
  h1 { font-size: 1.15rem; }
  main { grid-template-columns: minmax(0, 1fr); gap: 0.6rem; }
  .narrator { min-height: 6.5rem; }
  .narrator strong { font-size: 0.95rem; }
  .narrator .stars { line-height: 1; }
  .onward { flex: 1 1 auto; gap: 0.4rem; }
  .onward button { flex: 1 1 auto; padding-inline: 0.4rem; }
  .panel { gap: 0.4rem; }
  .panel .brief { display: contents; }
  .brief > * { padding-inline: 0.9rem; }
  .brief h2 { order: -2; font-size: 1.1rem; line-height: 1.2; }
  .facts { order: -2; }
  .controls { order: -1; }
}

/* On one that's on its side, the picture and a line of its caption fill the height. */
@media (max-height: 32rem) and (orientation: landscape) {
  .game { --panel-width: 16rem; --scene-height: calc(100dvh - 6rem); }
  .game > header { min-height: 2.5rem; }
  .narrator { min-height: 2.5rem; padding-block: 0.25rem; }
  .narrator p { flex-basis: 6rem; }
  .narrator.won:not(.sorry) p span { display: none; }
  .narrator .stars { font-size: 1.1rem; }
  /* A win's buttons get the second line, and any reason for a refusal comes after them. */
  .narrator.won { gap: 0.15rem 0.5rem; padding: 0.15rem 0.5rem 0.25rem; }
  .narrator.won p { display: contents; }
  .narrator.won strong { flex-basis: 100%; font-size: 0.85rem; line-height: 1.2; }
  .narrator.won p span { order: 1; flex-basis: 100%; }
  .onward { flex: 1 1 0; gap: 0.4rem; }
  .onward button { flex: 1 1 auto; min-height: 1.9rem; padding: 0 0.3rem; font-size: 0.8rem; }
  h1 { font-size: 1.15rem; }
  .narrator strong { font-size: 0.95rem; }
  .controls { order: -1; }
}

/* A high-contrast theme drops backgrounds and shadows, and gives all text one color. So whatever
   those tell has to be told in another way. */
@media (forced-colors: active) {
  /* These go with the picture, which keeps its own colors. */
  .tags, .bag, .limb { forced-color-adjust: none; }
  .tags { color: var(--ink); }
  .bag, .limb, .track { outline: 1px solid CanvasText; }

  .track { background: Canvas; }
  .track div { forced-color-adjust: none; }
  .report .bar .track div { background: CanvasText; }
  .report .holding .track div { background: Highlight; }
  .bends .weak { forced-color-adjust: none; color: MarkText; background: Mark; }
  .bends .order { color: inherit; background: none; border: 1px solid; }

  .weights button[aria-pressed="true"], .map button[aria-current="true"] {
    forced-color-adjust: auto;
    color: ButtonText;
    border: 4px solid Highlight;
  }
  .weights button:disabled { color: GrayText; opacity: 1; }

  /* A star that isn't earned is hollow. */
  .stars { forced-color-adjust: none; color: transparent; -webkit-text-stroke: 1px CanvasText; }
  .stars .earned { color: CanvasText; }
}
