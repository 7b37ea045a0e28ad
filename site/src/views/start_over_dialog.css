.start-over { width: 21rem; max-width: calc(100vw - 1rem) }

h2 { margin: 0 0 1.25rem; font: 600 1.6rem / 1.2 var(--font-heading) }

.answers { display: flex; justify-content: space-between; gap: 1rem }
.answers button { flex: auto; height: 2.75rem }
