@import "stet/look";

@palette { color: #f5c453 }

:root {
  --gold: #f5c453;
  --cream: #fff1dc;
  --red: #d92b45;
  --mint: #5ff2d0;
  --faint: #b9a9c9;
  --rule: #ffffff1c;
  --font-heading: "Rockwell", "Bookman Old Style", Georgia, serif;
  background: #0c0820;
}

main {
  display: grid;
  grid-template-columns: minmax(0, 1fr) 21rem;
  height: 100dvh;
  color: var(--cream);
}

/* The stage */

.stage {
  position: relative;
  overflow: hidden;
  background: linear-gradient(#0a0820, #1b0f33 55%, #0c0718);
  user-select: none;
}

canvas {
  position: absolute;
  inset: 0;
  width: 100%;
  height: 100%;
  touch-action: none;
}

.corner {
  position: absolute;
  inset: 1rem 1rem auto auto;
  display: grid;
  grid-template-columns: repeat(3, auto);
  gap: 0.4rem;
}

.corner .lister { grid-column: 1 / -1 }

#ring { cursor: grab }

#ring.aiming { cursor: pointer }

hgroup {
  position: absolute;
  inset: 1.4rem auto auto 1.6rem;
  pointer-events: none;
}

h1 {
  font-size: 2.7rem;
  font-weight: 800;
  line-height: 1;
  letter-spacing: 0.02em;
  text-transform: uppercase;
  text-shadow: 2px 2px 0 var(--red), 4px 4px 0 #4a1224;
}

h1 small {
  display: block;
  margin-bottom: 0.3rem;
  color: var(--gold);
  font-size: 0.36em;
  letter-spacing: 0.42em;
  text-shadow: none;
}

hgroup p {
  margin-top: 0.5rem;
  color: var(--faint);
  font: italic 0.95rem var(--font-heading);
}

#patter {
  position: absolute;
  inset: auto 1rem 1rem;
  margin: 0;
  font: italic 1.2rem/1.2 var(--font-heading);
  text-align: center;
  text-shadow: 0 1px 6px #0c0820, 0 0 2px #0c0820;
  pointer-events: none;
}

/* The controls */

aside {
  display: flex;
  flex-direction: column;
  gap: 0.6rem;
  padding: 0.8rem 1.2rem;
  overflow-y: auto;
  border-left: 1px solid var(--rule);
  background: #170f27;
}

button {
  border-color: var(--rule);
  background: #ffffff10;
  color: var(--cream);
}

button:hover:enabled { filter: brightness(1.15) }

.segmented {
  display: flex;
  flex: none;
  width: auto;
  background: #0c0820;
}

.segmented button {
  flex: auto;
  border-color: transparent;
  background: none;
}

button.primary {
  background: var(--gold);
  color: #2a1505;
}

main button[aria-pressed="true"] {
  background: var(--red);
  color: white;
}

aside section, .gauges {
  margin: 0;
  padding-top: 0.6rem;
  border-top: 1px solid var(--rule);
}

aside h2 {
  display: flex;
  justify-content: space-between;
  align-items: baseline;
  margin: 0 0 0.3rem;
  color: var(--gold);
  font-size: 1.1rem;
}

aside h2 span, .gauges dd {
  margin: 0;
  color: var(--cream);
  font: 600 1rem var(--font-sans);
  font-variant-numeric: tabular-nums;
}

input[type="range"] {
  width: 100%;
  min-width: 0;
  accent-color: var(--gold);
}

.winch, .beside {
  display: flex;
  align-items: center;
  gap: 0.9rem;
}

.winch > div {
  display: grid;
  flex: 1;
  gap: 0.2rem;
}

.beside button { flex: 0 0 6.2rem }

.crank {
  width: 6.2rem;
  cursor: grab;
  touch-action: none;
  user-select: none;
}

.gauges {
  display: grid;
  grid-template-columns: 1fr 1fr;
  gap: 0.5rem;
}

.gauges dt, .harp figcaption {
  color: var(--faint);
  font-size: 0.78rem;
}

aside h2 .floppy { color: var(--mint) }

aside p {
  min-height: 2lh;
  margin: 0 0 0.5rem;
  color: var(--faint);
  font-size: 0.82rem;
  line-height: 1.35;
}

.buttons {
  display: flex;
  gap: 0.4rem;
}

.buttons button {
  flex: 1;
  padding-inline: 0.4rem;
  white-space: nowrap;
}

.tools .segmented button {
  flex: 1;
  flex-direction: column;
  gap: 0.15rem;
  height: auto;
  padding: 0.5rem 0 0.35rem;
}

.tools svg {
  width: 1.3rem;
  height: 1.3rem;
}

.tools p { margin-top: 0.5rem }

.tools .refused { color: #ff9aa8 }

.tuning {
  display: grid;
  gap: 0.4rem;
  margin-bottom: 0.4rem;
  outline: none;
}

.tuning .input {
  flex: 0 0 6.6rem;
  min-width: 0;
  padding-right: 0.6rem;
  border-color: var(--rule);
  background: #0c0820;
  color: var(--faint);
}

.tuning .input input {
  min-width: 0;
  color: var(--cream);
  font-variant-numeric: tabular-nums;
}

.tuning label {
  flex: none;
  align-items: center;
  align-self: center;
  color: inherit;
  white-space: nowrap;
}

/* In its usual corner, a toast would cover Undo. */
.toasts { --toasts-inset: 6rem 22rem auto auto }

.harp {
  display: flex;
  flex: 1 0 3.2rem;
  flex-direction: column;
  max-height: 9rem;
  margin: 0;
}

.harp svg {
  flex: 1 1 0;
  width: 100%;
  min-height: 0;
}

.harp .slack { fill: #8d8fbd }

.harp figcaption span {
  float: right;
  color: var(--cream);
  font-variant-numeric: tabular-nums;
}

/* The cutting list */

aside .cutting {
  display: flex;
  flex: none;
  flex-direction: column;
  padding-top: 0;
  border-top: none;
  outline: none;
}

.cutting p { min-height: 0 }

.cutting > div {
  max-height: 14rem;
  margin: 0;
  padding: 0;
  background: none;
  font-variant-numeric: tabular-nums;
}

.cutting tr { --row-background: #170f27 }

.cutting tr:has(.row-link:hover) { --row-background: #261b3c }

.cutting tr:has(.row-link[aria-current="true"]) { --row-background: #1d4a73 }

.cutting :is(th, td) {
  height: 1.9rem;
  padding: 0 0.5rem;
}

.cutting th {
  background: #170f27;
  color: var(--faint);
}

.cutting .row-link { background: none }

.cutting .row-link:hover:enabled { filter: none }

/* Where there's room, it has a column of its own, so that it covers neither the ring nor a control. */

@media (min-width: 64rem) {
  main:has(.cutting) .stage { margin-right: 15rem }

  aside .cutting {
    position: fixed;
    inset: 0 21rem 0 auto;
    width: 15rem;
    padding: 1rem;
    border-left: 1px solid var(--rule);
    background: #170f27;
  }

  .cutting > div { max-height: 100% }
}

/* The help */

dialog.help {
  width: min(52rem, 92vw);
  max-width: none;
  border: 1px solid var(--rule);
  background: #1d1331;
  color: var(--cream);
  user-select: text;
}

.help h2 {
  color: var(--gold);
  font-size: 1.5rem;
  outline: none;
}

.help p {
  margin: 0.6rem 0;
  color: inherit;
}

.help dl.shortcuts {
  display: block;
  columns: 14rem;
  column-gap: 2rem;
  margin: 1rem 0;
}

/* On a small screen, the stage stays in view while the controls scroll. */

@media (max-width: 46rem) and (orientation: portrait) {
  main { grid-template: min(100vw, 52dvh) minmax(0, 1fr) / minmax(0, 1fr) }

  aside {
    border-top: 1px solid var(--rule);
    border-left: none;
  }

  .toasts { --toasts-inset: 6rem 1rem auto auto }
}

@media (max-width: 52rem), (max-height: 32rem) {
  hgroup { inset: 0.8rem auto auto 1rem }

  h1 { font-size: 1.6rem }

  hgroup p { display: none }

  .corner { inset: 0.6rem 0.6rem auto auto }

  #patter {
    bottom: 0.4rem;
    font-size: 0.85rem;
  }
}
