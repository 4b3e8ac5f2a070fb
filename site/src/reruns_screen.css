.sheet-offer > p { flex: 1 1 16rem; max-width: none }
.rounds { margin-top: 2.5rem }

/* The rounds hang from a line, like stops on a route. */
.round { position: relative; display: grid; grid-template-columns: minmax(0, 1fr); gap: 0.75rem; margin-inline-start: 0.3rem; padding: 0 0 1.75rem; padding-inline-start: clamp(0.75rem, 2vw, 1.5rem); border-inline-start: 2px solid var(--border) }
.round:last-child { padding-bottom: 0 }
.round::before { content: ""; position: absolute; top: 0; inset-inline-start: -7px; width: 12px; height: 12px; border-radius: 50%; background: var(--primary); box-shadow: 0 0 0 4px var(--background) }
.round > h2 { margin-top: -0.3rem }

.all-clear { border-radius: calc(var(--radius) * 2); justify-items: center; text-align: center }
.all-clear > h2 { font-size: 1.5rem }
