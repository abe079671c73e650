@import "stet/look";

@palette { color: #a8362e; gray: warm }

/* The page is a sheet of paper, so it stays light in dark mode. */
:root {
  --paper: rgb(250 244 229);
  --ink: rgb(52 40 36);
  --faded-ink: #6d5b4e;
  --rule: #cbbb9f;
  --madder: #a8362e;
  --ochre: rgb(232 168 38);
  --font-sans: "Iowan Old Style", "Palatino Linotype", Palatino, Georgia, "Liberation Serif", serif;
  --font-heading: var(--font-sans);
  --font-size: 1rem;
  --radius: 3px;
}

:root, body, .spread, dialog { background: var(--paper); color: var(--ink) }
p, h1, h2 { margin: 0 }
h1 { font-size: 2rem; font-weight: normal; line-height: 1.05; letter-spacing: 0 }
h2 { font-size: 0.85rem; font-weight: normal; letter-spacing: 0.16em; text-transform: uppercase }
button { touch-action: manipulation; font-weight: normal }
button:not(.primary) { background: none; color: inherit; box-shadow: none }
button:not(.primary, .plain) { border: 1px solid var(--rule) }
button:not(.primary):hover, button[aria-pressed="true"] { background: rgb(232 168 38 / 0.22) }

.spread {
  display: grid;
  grid-template: "plate title" auto "plate notes" minmax(0, 1fr) "plate toolbar" auto / minmax(0, 1fr) 20rem;
  gap: 1rem 2rem;
  height: 100dvh;
  min-height: 34rem;
  max-width: 110rem;
  margin: 0 auto;
  padding: 1rem 1.75rem 0.75rem;
}

.title { grid-area: title; padding-top: 1.3rem; text-align: center }
.title p { margin-top: 0.3rem; font-style: italic; color: var(--faded-ink) }

.notes {
  grid-area: notes;
  display: flex;
  flex-direction: column;
  gap: 1.1rem;
  overflow-y: auto;
  line-height: 1.4;
}

.toolbar { grid-area: toolbar; display: flex; flex-wrap: wrap; gap: 0.4rem; padding-block: 0.5rem }
.toolbar button { flex: 1 0 30%; padding-inline: 0.3rem; font-size: 0.95rem }

.plate {
  grid-area: plate;
  display: grid;
  grid-template: auto minmax(0, 1fr) 8.4rem / minmax(0, 1fr);
  gap: 0.5rem;
}

.plate > h2 { margin-bottom: 0.25rem; text-align: center }

#stage > * { position: absolute; inset: 0; width: 100%; height: 100% }

.scene { cursor: ew-resize; touch-action: pan-y }

#stage {
  position: relative;
  outline: none;
  box-shadow: 0 0 0 1px var(--ink), 0 0 0 4px var(--paper), 0 0 0 5px var(--rule);
}

/* This has a fixed height, so that a long caption never moves a control from under a finger. */
.legend { display: grid; grid-template-rows: minmax(0, 1fr) auto }
.captions { align-self: center; text-align: center; line-height: 1.25 }
.remark { font-size: 1.15rem; font-style: italic }
.advice { margin-top: 0.15rem; color: var(--madder) }

@media (max-width: 1240px) {
  .plate { grid-template-rows: auto minmax(0, 1fr) 9.2rem }
  .remark { font-size: 1rem }
  .advice { font-size: 0.9rem }
}

@media (max-width: 1000px) {
  .spread {
    grid-template: "title" auto "plate" max(100svh - 3.5rem, 15rem) "toolbar" auto "notes" auto / minmax(0, 1fr);
    gap: 0.5rem;
    height: auto;
    padding: 0.6rem 0.9rem 2rem;
  }

  h1 { font-size: 1.4rem }
  .title { padding: 0 }
  .title p { display: none }
  .notes { margin-top: 1rem }
}

@media (max-width: 640px) {
  .plate { grid-template-rows: auto minmax(0, 1fr) 12.8rem }
}

/* A phone on its side has the legend beside the picture. */
@media (max-width: 1000px) and (max-height: 480px) and (orientation: landscape) {
  .plate { grid-template: auto minmax(0, 1fr) / minmax(0, 1fr) 17rem; column-gap: 1rem }
  .legend { grid-area: 1 / 2 / 3 }
}
