@import "stet/look";

@palette { color: #f2c744 }

:root {
  --font-heading: "Iowan Old Style", "Palatino Linotype", Palatino, Georgia, serif;
  --radius: 10px;
  --night: #0c1f1a;
  --panel: #142e26;
  --edge: #2a4a3e;
  --ink: #f3efdc;
  --faint: #a9c0ad;
  --gold: #f7cf4f;
  --good: #a5dc62;
  --bad: #ff9678;
  background: var(--night);
}

body { background: var(--night); }
h1, h2, h3, p, ol, ul { margin: 0; }
ol, ul { padding: 0; list-style: none; }

/* The picture is as large as the window allows, with the panel beside it. */
.game {
  --panel-width: 20rem;
  --scene-height: max(22rem, 100dvh - 9rem);
  box-sizing: border-box;
  max-width: calc(var(--scene-height) * 40 / 26 + var(--panel-width) + 3rem);
  margin: 0 auto;
  padding: 0 1rem 0.5rem;
  color: var(--ink);
  background: none;
}

.game > header { display: flex; gap: 0.25rem; align-items: center; min-height: 3.5rem; }
h1 { margin-right: auto; font-size: 1.5rem; color: var(--gold); }
main { display: grid; grid-template-columns: minmax(0, 1fr) var(--panel-width); gap: 1rem; align-items: start; }

.stage { position: relative; overflow: hidden; background: var(--panel); border-radius: 14px; }
.scene { position: relative; aspect-ratio: 40 / 26; container-type: inline-size; user-select: none; }
.scene canvas { position: absolute; inset: 0; width: 100%; height: 100%; }
.scene .action { cursor: crosshair; touch-action: none; }

.panel { display: grid; gap: 0.6rem; }
.panel section { display: grid; gap: 0.5rem; padding: 0.8rem 0.9rem; background: var(--panel); border-radius: 14px; }
.brief h2 { font-size: 1.3rem; }
.brief p { color: var(--faint); }
.facts { display: flex; flex-wrap: wrap; gap: 0.3rem; font-size: 0.8rem; }
.facts li { padding: 0.1rem 0.55rem; border: 1px solid var(--edge); border-radius: 1rem; }

.weights { display: grid; grid-template-columns: repeat(4, 1fr); gap: 0.35rem; }
.weights button {
  display: grid;
  grid-template-rows: 1.7rem auto auto;
  gap: 0;
  place-items: center;
  justify-content: center;
  padding: 0.35rem 0;
  line-height: 1.25;
  border: 1px solid var(--edge);
  border-radius: 10px;
}
.weights button[aria-pressed="true"] { background: #f7cf4f22; border-color: var(--gold); }
.weights small { color: var(--faint); }
.bag { width: var(--size); height: var(--size); background: radial-gradient(circle at 35% 30%, #fffa, #fff0 35%), var(--bag); border-radius: 50%; }
.bag-pebble { --bag: #9fd4f5; --size: 0.9rem; }
.bag-lime { --bag: #b5e336; --size: 1.1rem; }
.bag-mango { --bag: #ff9d2e; --size: 1.3rem; }
.bag-coconut { --bag: #e0523f; --size: 1.5rem; }

.slider { display: grid; grid-template-columns: 3rem 1fr 2.6rem; gap: 0.4rem; align-items: center; }
.slider input { width: 100%; min-width: 0; accent-color: var(--gold); }
.slider b { text-align: right; font-variant-numeric: tabular-nums; }
.throw { min-height: 2.5rem; font-size: 1rem; font-weight: 700; }

@media (max-width: 46rem) {
  .game { padding-inline: 0.5rem; }
  h1 { font-size: 1.1rem; }
  main { grid-template-columns: minmax(0, 1fr); gap: 0.6rem; }
}
