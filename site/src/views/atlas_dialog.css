.atlas { width: 52rem; max-width: calc(100vw - 1rem) }

h3 { margin: 0 0 0.5rem; font-size: 1rem }
h3 small { margin-left: 0.6rem; color: var(--muted-foreground); font-family: var(--font-sans); font-weight: 400 }

.caves {
  display: grid;
  grid-template-columns: repeat(6, minmax(0, 1fr));
  gap: 0.6rem;

  @media (width < 48rem) { grid-template-columns: repeat(3, minmax(0, 1fr)) }
}

.cave {
  display: grid;
  align-content: start;
  gap: 0;
  padding: 0.3rem;
  border-radius: var(--radius);
  font-size: 0.85rem;
  line-height: 1.25;

  &:hover { background: rgb(255 255 255 / 0.08) }
  &[aria-current="true"] { box-shadow: 0 0 0 2px var(--paper) }
  small { color: var(--muted-foreground) }
  &.begun small { color: #ffe382 }
  &.charted small { color: #74e6b4 }
}

svg {
  width: 100%;
  height: auto;
  margin-bottom: 0.3rem;
  border-radius: 6px;
  background: linear-gradient(#79b4d6, #d5e6df);

  .sea { fill: #1f86ab }
  .turf, .cliff { stroke-width: 0.8; stroke-linejoin: round }
  .turf { stroke: #6ca04c }
  .cliff { fill: #9e6140; stroke: #9e6140 }
  circle { stroke: var(--ink); stroke-width: 0.12 }
}

.charted svg {
  background: linear-gradient(#2e3272, #ee8f96 70%);

  .sea { fill: #1c5896 }
  .cliff { fill: #43283e; stroke: #43283e }
  .hollows { fill: #ffc857 }
}
