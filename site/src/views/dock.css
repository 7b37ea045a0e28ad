.dock {
  display: grid;
  grid-template-columns: minmax(0, 1fr);
  justify-items: center;
  gap: 0.5rem;
  padding: 0.5rem 0.5rem max(0.9rem, env(safe-area-inset-bottom));
  background: linear-gradient(rgb(9 22 38 / 0), rgb(9 22 38 / 0.55) 1.6rem, rgb(9 22 38 / 0.9));
  color: var(--paper);
  outline: none;
}

/* The tools take the same room in a trial, outside one and in a solved cave, so the board stays put. */
.tools {
  display: flex;
  align-items: center;
  gap: 0.2rem;
  max-width: 100%;
  height: 2.75rem;
}

.brushes {
  display: flex;
  margin-right: 0.3rem;
  padding: 3px;
  border-radius: 99px;
  background: rgb(255 255 255 / 0.12);

  button {
    display: flex;
    align-items: center;
    gap: 0.4rem;
    padding: 0.55rem clamp(0.55rem, 2vw, 1rem);
    border-radius: 99px;
    font-weight: 600;
  }

  [aria-pressed="true"] { background: var(--paper); color: var(--ink) }
}

/* Its name is under the switch, so that it fits beside the other tools on a phone. */
.auto-wall {
  display: flex;
  flex: none;
  flex-direction: column;
  align-items: center;
  justify-content: center;
  gap: 0.2rem;
  width: 3.4rem;
  height: 2.5rem;
  color: inherit;
  font-size: 0.7rem;
  font-weight: 600;
  line-height: 1;
  white-space: nowrap;
  cursor: pointer;
  user-select: none;
  -webkit-user-select: none;

  input { margin: 0; font-size: 0.95rem }
}

/* There's always room for the longest remark, so that the board doesn't jump as it changes. */
.remark {
  display: grid;
  place-content: center;
  max-width: 44rem;
  height: 4em;
  font-size: 0.95rem;
  line-height: 1.3;
  text-align: center;

  p { margin: 0; text-wrap: balance }
  .tip + p { font-size: 0.8em; opacity: 0.7 }

  @media (width < 36rem) { height: 6.3em; font-size: 0.85rem }

  &.trouble { color: #ffb3a6 }
  &.helpful { color: #ffe382 }
}

.pill {
  display: flex;
  align-items: center;
  justify-content: center;
  gap: 0.3rem;
  height: 2.75rem;
  margin-left: 0.3rem;
  padding: 0 1.2rem;
  border: 1px solid color-mix(in srgb, currentcolor 50%, transparent);
  border-radius: 99px;
  font-weight: 600;
  white-space: nowrap;

  &.onward { border: none; background: #ffc857; color: var(--ink) }
  &.hint { color: #ffe382 }
}

.choices {
  display: flex;
  gap: 0.4rem;
  width: 17rem;
  min-width: 0;
  margin-left: 0.3rem;

  .pill { flex: 1; min-width: 0; margin: 0; padding: 0 }
}

.endings .pill {
  border: 1.5px dashed;

  &:disabled { opacity: 0.4 }
}

@media (width < 42rem) {
  .tools { flex-wrap: wrap; place-content: center; row-gap: 0.3rem; max-width: min(27rem, 100%); height: 5.55rem }
  .choices { margin: 0 }
  .choices .pill { height: 2.5rem }
}

@media (width < 28rem) {
  .tools { column-gap: 0; font-size: 0.875rem }
  .brushes { margin: 0 }
  .brushes button, .choices .pill { font-size: inherit }
}

@media (width < 22.5rem) {
  .swatch { display: none }
}

/* On a phone that's held sideways, the dock stands beside the board. */
@media (height < 32rem) and (width > 36rem) {
  .dock { grid-area: 2 / 2; align-content: end; padding-block: 0 max(0.5rem, env(safe-area-inset-bottom)); background: rgb(9 22 38 / 0.8) }
  .remark { height: 7.8em; font-size: 0.85rem }
  .tools { flex-wrap: wrap; place-content: center; gap: 0.3rem 0; height: 5.8rem }
  .tools > :global(.icon) { width: 2.1rem }
  .brushes { margin: 0 }
  .brushes button { padding-inline: 0.55rem; font-size: 0.875rem }
  .swatch { display: none }
  .choices { gap: 0.25rem; width: calc(100% - 3.6rem); margin: 0 0 0 0.2rem }
  .choices .pill { height: 2.5rem; font-size: 0.875rem }
  .endings .pill { flex: auto }
}

@media (forced-colors: active) {
  .dock { background: Canvas }
  .pill.onward { border: 1px solid }
  .endings .pill:disabled { opacity: 1 }

  /* Its name gets a backing, which would otherwise cover the outline. */
  .auto-wall input { position: relative }
}
