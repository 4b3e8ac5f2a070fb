.sky { overflow: hidden; margin-bottom: 0.5rem; border-radius: var(--radius); background: url(/stars.svg), var(--night) }
.sky :global(.zoomable-frame) { background: none }
svg { display: block; width: 100%; min-height: 13rem }

.wire { fill: none; stroke: #8791c9; stroke-width: 1.5; stroke-linecap: round; stroke-linejoin: round }
.wire.tainted { stroke: var(--destructive) }

.relative { display: grid; align-content: center; box-sizing: border-box; height: 100%; padding: 0 10px; border: 1px solid var(--success); border-radius: 8px; background: #141f3a; color: var(--foreground); font-size: 13px; line-height: 16px; text-decoration: none }
.relative.tainted { border-color: var(--destructive); background: #2c1b36 }
.relative.gone { border-style: dashed; background: var(--night) }
.relative:hover { background: #2a3270 }
.relative[aria-current] { border-width: 3px; font-weight: 600 }
.top { display: flex; gap: 8px; overflow: hidden; color: #aab1da; font: 11px/16px ui-monospace, monospace; white-space: nowrap }
.top > b { margin-inline-start: auto; padding: 0 4px; border-radius: 4px; background: var(--destructive); color: var(--night) }
.title { display: -webkit-box; overflow: hidden; -webkit-box-orient: vertical; -webkit-line-clamp: 2; overflow-wrap: anywhere }
