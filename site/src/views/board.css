/* The board is as large as fits, with room for the signs above it, the tide pole to its left and
   the sea beneath. In a window that's too short for its smallest cells, the page scrolls. */
.stage {
  container-type: size;
  display: grid;
  place-items: end center;
  --sign-line: clamp(1.15rem, 3.3dvh, 1.65rem);
  --sign-room: calc(var(--sign-line) * 3.75 + 1.2rem);
  --pole-room: calc(var(--lane-width) + 2px);
  --smallest-cell: 20px;
  min-height: calc(var(--sign-room) + var(--smallest-cell) * (var(--rows) + 1.3));
}

#board {
  --cell: min(
    (100cqw - var(--pole-room)) / (var(--columns) + 0.9),
    (100cqh - var(--sign-room)) / (var(--rows) + 1.3),
    6rem
  );
  position: relative;
  width: calc(var(--cell) * var(--columns));
  height: calc(var(--cell) * var(--rows));
  margin: calc(var(--sign-room) + var(--cell) * 0.3) 0 var(--cell) var(--pole-room);
}

/* A trial's tag lies in the sea beneath the board, so it takes no room. */
.trial {
  position: absolute;
  inset: 100% 0 auto;
  display: grid;
  place-content: center;
  height: var(--cell);

  p {
    display: flex;
    align-items: center;
    gap: 0.35em;
    margin: 0;
    padding: 0 0.8em;
    border-radius: 99px;
    background: var(--paper);
    color: var(--ink);
    font-size: clamp(0.75rem, var(--cell) * 0.35, 1.05rem);
    font-weight: 600;
    line-height: 1.5;
    white-space: nowrap;
  }
}

.cells {
  display: grid;
  grid-auto-rows: 1fr;
  height: 100%;
  outline: none;
  touch-action: none;
  user-select: none;
  -webkit-user-select: none;
}

[role="row"] {
  display: grid;
  grid-template-columns: repeat(var(--columns), 1fr);
}

[role="gridcell"] { border-radius: 12% }

.cursor {
  position: relative;
  scroll-margin: 6px;

  &::after {
    position: absolute;
    inset: 0;
    border-radius: inherit;
    box-shadow: inset 0 0 0 3px white, 0 0 0 3px var(--ink);
  }

  /* It would hide a hint's ring, so it goes inside that. */
  &.ringed::after { inset: 27% }
}

.cells:focus-visible .cursor::after { content: "" }

/* The canvas keeps its colors, so the outline does too. It shows after a click as well as a key,
   and stays within its cell. */
@media (forced-colors: active) {
  .cursor::after { forced-color-adjust: none; inset: 3px }
  .cells:focus .cursor::after { content: "" }
}

@media (hover: hover) {
  [role="gridcell"]:not(.fixed):hover {
    cursor: pointer;
    background: rgb(255 255 255 / 0.2);
    box-shadow: inset 0 0 0 2px white;
  }
}
