h2 { text-align: center }
.contents { margin: 0.75rem 0; padding: 0; list-style: none }
.contents li { margin: 0; border-top: 1px solid var(--rule) }

.contents button {
  display: grid;
  grid-template-columns: 1.8rem 1fr auto;
  gap: 0.5rem;
  align-items: baseline;
  width: 100%;
  padding: 0.7rem 0.5rem;
  font-size: 1.1rem;
  text-align: left;
}

.numeral, .count { color: var(--madder) }
.standing { font-size: 0.9rem; font-style: italic; text-align: right }
.record { color: var(--faded-ink) }
