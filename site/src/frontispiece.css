.frontispiece {
  display: flex;
  flex-direction: column;
  gap: 1rem;
  align-items: center;
  justify-content: center;
  padding: 0.5rem 0.5rem 1.25rem;
  background: var(--paper);
  text-align: center;
}

canvas { width: 100%; min-height: 0; object-fit: contain }
button { flex: none; min-height: 2.75rem; padding-inline: 1.5rem; font-size: 1.1rem }
