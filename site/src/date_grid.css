.dates { display: grid; grid-template-columns: repeat(var(--columns), minmax(0, 1fr)); gap: 0.5rem }
.weekday { padding-inline: 0.75rem; color: var(--muted-foreground); font-size: 0.8rem; font-weight: 600 }

.date {
  display: flex;
  flex-direction: column;
  align-items: stretch;
  gap: 0.1rem;
  min-height: 5.6rem;
  padding: 0.6rem 0.75rem;
  border: 1px solid var(--border);
  border-radius: var(--radius);
  background: var(--card);
  font-weight: 400;
}
.date:has(:enabled) { cursor: pointer }
.date:has(:enabled):hover { border-color: var(--ring) }
.date:has(:checked:enabled) { border-color: var(--ring); box-shadow: 0 0 0 1px var(--ring) }
.date input:disabled { opacity: 0 }

.date-top { display: flex; align-items: center; justify-content: space-between; gap: 0.2rem }
.outlook { font-size: 0.9rem }
.neighbors { color: var(--muted-foreground); font-size: 0.8rem }

.is-closed { border-color: transparent; background: var(--muted); color: var(--muted-foreground) }
.is-closed strong { font-weight: 400 }
.is-close { background: var(--warning-soft) }
.is-close .outlook { color: var(--warning); font-weight: 600 }
.is-ready { background: var(--success-soft) }
.is-ready .outlook { color: var(--success); font-weight: 600 }
.is-booked { border-color: transparent; background: var(--primary) }
.is-booked, .is-booked .neighbors { color: var(--primary-foreground) }

@media (max-width: 40rem) {
  .dates { gap: 0.25rem }
  .weekday { padding: 0; text-align: center }
  .date { padding: 0.5rem 0.1rem; border-radius: 0.5rem; font-size: 0.85rem; text-align: center }
  .date-top { flex-direction: column-reverse }
  .outlook, .neighbors { font-size: 0.7rem; line-height: 1.2 }
}
