.chains { display: grid; grid-template-columns: minmax(0, 1fr); gap: 0.625rem }
.chain { display: flex; flex-wrap: wrap; gap: 0.375rem; margin: 0; padding: 0; list-style: none; font-size: 0.9em }
li { display: flex; align-items: center; gap: 0.375rem; max-width: 100%; margin: 0 }
li > :global(svg) { flex: none; color: var(--destructive) }
li > div { display: grid; padding: 0.3rem 0.6rem; border: 1px solid var(--border); border-radius: var(--radius); background: var(--muted); overflow-wrap: anywhere }
li > .origin { border-color: transparent; background: var(--destructive-soft) }
li > .gone { border: 1px dashed var(--input); background: none }
li :global(a) { color: var(--foreground); font-weight: 500; text-decoration: none }
li :global(a:hover) { text-decoration: underline }
.origin :global(a) { color: var(--destructive) }
small { color: var(--muted-foreground) }
