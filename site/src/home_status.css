.banner { display: flex; align-items: center; gap: 1.25rem; padding: 1.25rem; border-radius: var(--radius) }
.banner :global(svg) { flex: none; width: 2rem; height: 2rem; color: var(--tone) }
.banner h2 { color: var(--tone); font-size: 1.25rem }
.banner button { display: flex; margin-top: 0.75rem }
.quiet { --tone: var(--primary-text); background: var(--selected) }
.urgent { --tone: var(--warning); background: var(--warning-soft) }
.done { --tone: var(--success); background: var(--success-soft) }
.booked { --tone: var(--primary-foreground); background: var(--primary); color: var(--tone) }
.why { display: block; margin-block: 0.25rem; overflow-wrap: anywhere }
