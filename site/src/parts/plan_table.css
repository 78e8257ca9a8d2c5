.pupil { font-weight: 600 }
.slip-cell { display: grid; justify-items: start; gap: 0.1rem }
.slip-cell :global(.status) { color: var(--muted-foreground); font-size: 0.85em }
.helper { display: inline-flex; align-items: center; gap: 0.35em }
.helper :global(svg) { flex: none; color: #b97d0c; fill: var(--marigold) }
