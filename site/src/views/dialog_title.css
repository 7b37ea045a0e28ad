header { display: flex; flex-wrap: nowrap; align-items: start; justify-content: space-between }
h2 { margin: 0; font: 600 1.6rem / 1.2 var(--font-heading) }
p { margin: 0; color: var(--muted-foreground) }
header :global(button) { flex: none }
