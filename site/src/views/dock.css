.dock {
  display: grid;
  justify-items: center;
  gap: 0.5rem;
  padding: 0.25rem 0.75rem max(0.9rem, env(safe-area-inset-bottom));
  color: var(--paper);
}

.tools {
  display: flex;
  align-items: center;
  gap: 0.2rem;

  > button { min-width: 2.5rem; min-height: 2.75rem; color: inherit }
}

.brushes {
  display: flex;
  margin-right: 0.3rem;
  padding: 3px;
  border-radius: 99px;
  background: rgb(255 255 255 / 0.12);

  button {
    display: flex;
    align-items: center;
    gap: 0.4rem;
    padding: 0.55rem clamp(0.55rem, 2vw, 1rem);
    border-radius: 99px;
    font-weight: 600;
  }

  [aria-pressed="true"] { background: var(--paper); color: var(--ink) }
}
