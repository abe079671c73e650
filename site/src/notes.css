h2 {
  display: flex;
  justify-content: space-between;
  align-items: baseline;
  margin-bottom: 0.4rem;
  padding-bottom: 0.2rem;
  border-bottom: 1px solid var(--rule);
}

.tally { font-size: 0.95rem; font-style: italic; letter-spacing: 0; text-transform: none }
.habit::first-letter { float: left; padding-right: 0.25rem; font-size: 3.1em; line-height: 0.85; color: var(--madder) }

.errands { margin: 0; padding: 0; list-style: none }

.errands li {
  display: grid;
  grid-template-columns: 3.3rem 1fr auto;
  gap: 0.6rem;
  align-items: center;
  margin: 0;
  padding: 0.15rem 0.4rem 0.15rem 0;
  line-height: 1.2;
}

.errands canvas { width: 100% }
.errands small { display: block }
.errands small, .whereabouts { font-size: 0.9rem; font-style: italic; color: var(--faded-ink) }
.carried .whereabouts { color: var(--madder) }
.home { background: radial-gradient(closest-side, rgb(255 205 84 / 0.55), transparent) }
