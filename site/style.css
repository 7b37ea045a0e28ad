@import "stet/look";

@palette { color: #2aa5bd }

:root {
  --font-heading: "Iowan Old Style", "Palatino Linotype", Palatino, Georgia, serif;
  --radius: 10px;
  --ink: #14283c;
  --paper: #fdf6e6;
  background: #091626;
}

.game {
  position: relative;
  isolation: isolate;
  display: grid;
  grid-template: auto minmax(0, 1fr) auto / minmax(0, 1fr);
  height: 100dvh;
  min-height: 20rem;
  max-width: none;
  margin: 0;
  padding: 0;
  background: none;
}

#scene {
  position: absolute;
  z-index: -1;
  width: 100%;
  height: 100%;
}

.game > header {
  display: flex;
  align-items: center;
  justify-content: space-between;
  gap: 0.5rem;
  padding: 0.75rem clamp(0.75rem, 2.5vw, 1.75rem) 0;
  color: var(--ink);

  h1 { font: 600 0.7rem var(--font-sans); letter-spacing: 0.16em; text-transform: uppercase }
  h2 { margin: 0; font: 600 clamp(1.2rem, 3vw, 1.8rem) / 1.15 var(--font-heading) }
}

/* The board is as large as fits, with room for the signs above it, the tide pole to its left and
   the sea beneath. */
.stage {
  container-type: size;
  display: grid;
  place-items: center;
  --sign-room: 7.25rem;
  --pole-room: 3.5rem;
}

#board {
  --cell: min(
    (100cqw - var(--pole-room)) / (var(--columns) + 0.5),
    (100cqh - var(--sign-room)) / (var(--rows) + 1.3),
    5.25rem
  );
  position: relative;
  width: calc(var(--cell) * var(--columns));
  height: calc(var(--cell) * var(--rows));
  margin: calc(var(--sign-room) + var(--cell) * 0.3) 0 var(--cell) var(--pole-room);
}

.dock { min-height: 7rem }
