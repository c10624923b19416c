.progress { width: 100%; height: 0.6rem; overflow: hidden; border-radius: 1rem; background: var(--accent) }
.progress .connected { fill: var(--success-mark) }
.progress .booked { fill: var(--ring) }
.building > :is(p, dl) { margin-block: 0 }
.building .notes { column-gap: 1rem }
