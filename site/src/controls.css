.controls {
  display: grid;
  grid-template-columns: 17.5rem 1fr;
  grid-auto-flow: column;
  gap: 0.25rem 1rem;
  align-items: center;
}

.plumb-line { display: flex; gap: 0.5rem; align-items: center }
.plumb-line svg { flex: none; width: 5.4rem; stroke: var(--ink); fill: var(--ink) }
.plumb-line small { display: block; color: var(--faded-ink); font-style: italic; font-size: 0.9rem }
.scale { fill: none }
.mark { stroke: var(--madder); stroke-width: 3 }
.bob { fill: var(--ochre); transition: rotate 140ms ease-out }

.arm { gap: 0; font-weight: normal; font-style: italic; color: var(--faded-ink) }
.arm > span { white-space: nowrap }
.keys { margin-left: 0.4rem; font-style: normal }
.keys kbd { margin-left: 0.2rem; background: none; color: inherit; border: 1px solid; opacity: 0.8 }
.outcome { line-height: 1.2 }
.large { min-height: 3rem; padding-inline: 1.25rem; font-size: 1.1rem }
.turn-back { padding-inline: 0.6rem; font-size: 0.95rem; white-space: nowrap }

/* The slider is drawn as the crane's arm, with one bay of lattice to a notch. */
.arm input {
  appearance: none;
  width: 100%;
  height: 2.5rem;
  margin: 0;
  padding: 0;
  border: 0;
  cursor: ew-resize;
  touch-action: none;
  background:
    url(./lattice.svg) 0 50% / calc(100% / 14) 1rem repeat-x,
    linear-gradient(90deg, #f0cd7c 50%, #e29a6e 50%) 0 50% / 100% 1rem no-repeat;
}

.arm input::-webkit-slider-thumb {
  appearance: none;
  width: 1.8rem;
  height: 1.8rem;
  border: 1.5px solid var(--ink);
  border-radius: 50%;
  background: var(--madder);
}

.arm input::-moz-range-thumb {
  width: 1.6rem;
  height: 1.6rem;
  border: 1.5px solid var(--ink);
  border-radius: 50%;
  background: var(--madder);
}

/* These leave the slider its length. */
@media (max-width: 1240px) {
  .controls { grid-template-columns: 15.5rem 1fr; column-gap: 0.75rem }
  .plumb-line svg { width: 4.2rem }
  .large { flex-direction: column; gap: 0; padding-block: 0.2rem }
  .large .keys, .large kbd { margin: 0 }
}

@media (max-width: 640px), (max-width: 1000px) and (max-height: 480px) {
  .controls { grid-template-columns: 1fr auto; grid-auto-flow: row }
  .plumb-line { height: 3.1rem; line-height: 1.1 }
  .plumb-line:has(+ .outcome) { grid-column: 1 / -1; justify-content: center }
  .plumb-line svg { width: 3.6rem }
  .turn-back { grid-area: 1 / 2; min-height: 2.75rem }
  .keys { display: none }
}
