.rerun { display: grid; grid-template-columns: minmax(0, 1fr); gap: 0.625rem; padding: 1rem }
.rerun > :global(*), h3 { margin: 0 }
.colleague { flex-wrap: nowrap; gap: 0.75rem; padding: 0.625rem 1rem; border: 1px dashed var(--input); border-radius: var(--radius) }
h3 { font-size: 1.05em; overflow-wrap: anywhere }
h3 :global(a) { color: inherit; text-decoration: none }
h3 :global(a:hover) { text-decoration: underline }

.advice { display: grid; gap: 0.25rem; margin: 0; padding: 0; list-style: none; color: var(--muted-foreground) }
.advice > li { display: flex; gap: 0.5rem; margin: 0; overflow-wrap: anywhere }
.advice :global(svg) { flex: none; margin-top: 0.2em }
.obstacle { color: var(--warning) }
