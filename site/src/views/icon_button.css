button { width: clamp(2.1rem, 9vw, 2.6rem); min-width: 0; height: 2.6rem; padding: 0; border-radius: 99px; color: inherit }
button[aria-pressed] { background: none; box-shadow: none }
button:hover { background: rgb(128 140 160 / 0.25) }
button :global(svg) { width: 1.25rem; height: 1.25rem }
