/* The --lane and --pole measurements come from scene/pole.stet. The bare numbers needn't match
   any there, so long as these two boxes take in the pole and the float. */

/* The pole runs on above and below the slider, where a press only gives that the focus. */
.pole {
  --width: 16px;
  position: absolute;
  top: calc(var(--cell) * (var(--high) - var(--pole-rise)) - var(--pole-tip));
  right: calc(100% + var(--cell) * var(--lane-gap) + (var(--lane-width) - var(--width)) / 2);
  bottom: calc(var(--cell) * -1);
  width: var(--width);
  touch-action: none;
}

/* It reaches past the highest and the lowest waterline, far enough to take in all of the float. */
.tide {
  --span: calc(var(--cell) * (var(--low) - var(--high)));
  --end-radius: calc(var(--lane-width) / 2);
  --overhang: max(var(--span) / 4, var(--end-radius));
  position: absolute;
  top: calc(var(--cell) * var(--high) - var(--overhang));
  right: calc(100% + var(--cell) * var(--lane-gap));
  width: var(--lane-width);
  height: calc(var(--span) + var(--overhang) * 2);
  margin: 0;
  border-radius: var(--end-radius);
  cursor: ns-resize;
  touch-action: none;
  user-select: none;
  -webkit-user-select: none;
  -webkit-tap-highlight-color: transparent;

  &:has(:focus-visible), &.keyed:focus-within { outline: 2px solid white }

  input {
    appearance: none;
    position: absolute;
    writing-mode: vertical-lr;
    direction: rtl;
    width: 100%;
    height: 100%;
    min-height: 0;
    margin: 0;
    padding: 0;
    opacity: 0;
    cursor: inherit;
  }
}

/* As on the board, the outline is light and dark, and shows after a press as well as a key. */
@media (forced-colors: active) {
  .tide:focus-within { forced-color-adjust: none; outline: 2px solid white; box-shadow: 0 0 0 5px var(--ink) }
}
