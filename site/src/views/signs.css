/* The signs share one baseline, so that each tide's readings make a row. */
.signs {
  position: absolute;
  bottom: calc(100% + var(--cell) * var(--crust) + 0.85rem);
  width: 100%;
  color: var(--ink);

  /* They make way for the spouts. */
  &.gone { visibility: hidden; opacity: 0; transition: opacity 0.8s 0.5s, visibility 0s 1.3s }
}

.sign,
.legend {
  position: absolute;
  bottom: 0;
  display: grid;
  grid-auto-rows: var(--sign-line);
}

.legend {
  right: calc(100% + var(--cell) * 0.4 + 0.35rem);
  align-items: center;
  font-size: 0.72rem;
  text-align: right;

  .current { font-weight: 800; text-decoration: underline 2px; text-underline-offset: 3px }
}

.sign {
  left: calc(var(--cell) * (var(--column) + 0.5));
  width: min(var(--cell) * 1.8, 3.7rem);
  translate: -50%;
  grid-template-rows: calc(var(--sign-line) * 0.75);
  border-radius: 8px;
  background: #e9e2d0;
  box-shadow: 0 2px 6px rgb(20 40 60 / 0.3);

  /* A thread runs down to the blowhole. */
  &::after {
    content: "";
    position: absolute;
    top: 100%;
    left: calc(50% - 1px);
    height: calc(var(--cell) * var(--row) + 0.75rem);
    border-left: 2px dotted var(--ink);
    opacity: 0.6;
  }

  b {
    display: grid;
    place-content: center;
    border-radius: 8px 8px 0 0;
    background: var(--color);
    font-size: 0.75rem;
  }
}

.reading {
  position: relative;
  min-height: 0;
  padding: 0;
  border-radius: 0;
  color: #46566a;
  font-size: calc(var(--sign-line) * 0.58);
  font-weight: 500;
  font-variant-numeric: tabular-nums;
  line-height: 1;
  text-align: center;

  &:last-child { border-radius: 0 0 8px 8px }
  &.current { background: white; color: var(--ink); font-size: calc(var(--sign-line) * 0.7); font-weight: 800 }
  &.met { color: #0c6b45 }
  &.too_much, &.too_little { background: #c6281c; color: white }

  :global(svg) {
    position: absolute;
    top: calc(50% - 0.35rem);
    right: 2%;
    width: min(0.7rem, 22%);
    height: 0.7rem;
    stroke-width: 4;
  }
}

/* The present tide's readings are filled in, and a flagged one stays red. The focus goes inside,
   since any of those colors may lie next to it. */
@media (forced-colors: active) {
  .reading {
    &.current { forced-color-adjust: none; border-color: Highlight; background: Highlight; color: HighlightText }
    &.too_much, &.too_little { forced-color-adjust: none; border: 2px solid #c6281c; background: white; color: #c6281c }
    &.current:is(.too_much, .too_little) { background: #c6281c; color: white }
  }

  .sign .reading:focus-visible { outline-color: currentcolor; outline-offset: -4px }
}
