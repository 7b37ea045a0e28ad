button { min-width: 2.3rem; height: 2.75rem; color: inherit; font-size: 1.15rem }
