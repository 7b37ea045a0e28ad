@import "stet/look";

@palette { color: #2aa5bd }

:root {
  --font-heading: "Iowan Old Style", "Palatino Linotype", Palatino, Georgia, serif;
  --radius: 10px;
  --ink: #14283c;
  --paper: #fdf6e6;
  background: #091626;
}

.game {
  position: relative;
  isolation: isolate;
  display: grid;
  grid-template: auto 1fr auto / minmax(0, 1fr);
  min-height: 100dvh;
  max-width: none;
  margin: 0;
  padding: 0;
  background: none;
}

#scene {
  position: absolute;
  z-index: -1;
  width: 100%;
  height: 100%;
}

.game > header {
  display: flex;
  align-items: center;
  justify-content: space-between;
  gap: 0.5rem;
  padding: 0.75rem clamp(0.75rem, 2.5vw, 1.75rem) 0;
  color: var(--ink);
  transition: color 0.8s;

  .evening > & { color: var(--paper) }

  nav {
    display: flex;
    padding: 0 0.4rem;
    border-radius: 99px;
    background: rgb(253 246 230 / 0.85);
    color: var(--ink);
  }

  h1 { font: 600 clamp(0.6rem, 2vw, 0.7rem) var(--font-sans); letter-spacing: 0.12em; text-transform: uppercase }
  h2 { margin: 0; font: 600 clamp(1.2rem, 3vw, 1.8rem) / 1.15 var(--font-heading) }
}

/* A sample of a cell, as it's drawn on the canvas. */
.swatch {
  flex: none;
  width: 1.15rem;
  height: 1.15rem;
  border-radius: 25%;

  &.hollow { border-radius: 45%; background: #1c2140; box-shadow: 0 0 0 1.5px #8c93c9 }
  &.rock { background: repeating-linear-gradient(172deg, #ad7047 0 4px, #8c5138 4px 8px) }
}

/* On a phone that's held sideways, the board takes the whole height. */
@media (height < 32rem) and (width > 36rem) {
  .game { grid-template: auto 1fr / minmax(0, 1fr) 16rem }
  .game > header { grid-area: 1 / 2; flex-wrap: wrap; padding: 0.5rem; background: rgb(9 22 38 / 0.8); color: var(--paper) }
  .game > header h2 { font-size: 1.2rem }
  .game > .stage { grid-area: 1 / 1 / -1 }
}

.game dialog { border-color: rgb(255 255 255 / 0.14); background: #12233a; --muted-foreground: #a9bace }

/* A high contrast theme recolors all but the canvas, so whatever lies over that needs the theme's
   ground behind it. It also drops shadows and backgrounds, so states can't rest on those. */
@media (forced-colors: active) {
  .game > header nav { margin-block: -0.4rem; padding: 0.4rem; background: Canvas }
  .swatch { forced-color-adjust: none }
  .game :focus-visible { outline-color: CanvasText }
  .game button:disabled { border-color: Canvas; color: GrayText; opacity: 1 }

  .game button:is([aria-pressed="true"], [aria-current="true"]) {
    border-color: Highlight;
    background: Highlight;
    box-shadow: none;
    color: HighlightText;

    small { color: inherit }
  }
}
