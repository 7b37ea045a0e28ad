/* The board is as large as fits, with room for the signs above it, the tide pole to its left and
   the sea beneath. */
.stage {
  container-type: size;
  display: grid;
  place-items: center;
  --sign-room: 7.25rem;
  --pole-room: 3.5rem;
}

#board {
  --cell: min(
    (100cqw - var(--pole-room)) / (var(--columns) + 0.5),
    (100cqh - var(--sign-room)) / (var(--rows) + 1.3),
    5.25rem
  );
  position: relative;
  width: calc(var(--cell) * var(--columns));
  height: calc(var(--cell) * var(--rows));
  margin: calc(var(--sign-room) + var(--cell) * 0.3) 0 var(--cell) var(--pole-room);
}

.cells {
  display: grid;
  grid-auto-rows: 1fr;
  height: 100%;
  touch-action: none;
  user-select: none;
  -webkit-user-select: none;
}

[role="row"] {
  display: grid;
  grid-template-columns: repeat(var(--columns), 1fr);
}

[role="gridcell"] { border-radius: 12% }

@media (hover: hover) {
  [role="gridcell"]:not(.fixed):hover {
    cursor: pointer;
    background: rgb(255 255 255 / 0.2);
    box-shadow: inset 0 0 0 2px white;
  }
}
