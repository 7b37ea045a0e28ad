/* The pole runs on above and below the slider, where a press only gives that the focus. */
.pole {
  position: absolute;
  top: calc(var(--cell) * (var(--high) - 0.5) - 16px);
  right: calc(100% + var(--cell) * 0.42 + 20px);
  bottom: calc(var(--cell) * -1);
  width: 16px;
  touch-action: none;
}

/* It reaches past the highest and the lowest waterline, far enough to take in all of the float. */
.tide {
  --span: calc(var(--cell) * (var(--low) - var(--high)));
  --overhang: max(var(--span) / 4, 28px);
  position: absolute;
  top: calc(var(--cell) * var(--high) - var(--overhang));
  right: calc(100% + var(--cell) * 0.42);
  width: 56px;
  height: calc(var(--span) + var(--overhang) * 2);
  margin: 0;
  border-radius: 28px;
  cursor: ns-resize;
  touch-action: none;
  user-select: none;
  -webkit-user-select: none;
  -webkit-tap-highlight-color: transparent;

  &:has(:focus-visible), &.keyed:focus-within { outline: 2px solid white }

  input {
    appearance: none;
    position: absolute;
    writing-mode: vertical-lr;
    direction: rtl;
    width: 100%;
    height: 100%;
    min-height: 0;
    margin: 0;
    padding: 0;
    opacity: 0;
    cursor: inherit;
  }
}

/* As on the board, the outline is light and dark, and shows after a press as well as a key. */
@media (forced-colors: active) {
  .tide:focus-within { forced-color-adjust: none; outline: 2px solid white; box-shadow: 0 0 0 5px var(--ink) }
}
