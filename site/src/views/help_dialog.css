.help { width: 38rem; max-width: calc(100vw - 1rem) }

.tides {
  display: grid;
  grid-template-columns: repeat(3, minmax(0, 8rem));
  justify-content: space-evenly;
  gap: 0.75rem;
}

figure { margin: 0; text-align: center }
figcaption { color: inherit; font-weight: 600 }
figcaption small { display: block; color: var(--muted-foreground); font-weight: 400 }

svg { width: 100%; height: auto; border-radius: 8px }
.air { stroke: rgb(20 40 60 / 0.4); stroke-width: 0.04 }
text { fill: var(--ink); font-size: 0.6px; font-weight: 700; text-anchor: middle }

ul { display: grid; gap: 0.45rem; padding-left: 1.1rem }
