.progress { display: flex; height: 0.6rem; overflow: hidden; border-radius: 1rem; background: var(--accent) }
.progress .connected { background: var(--success-mark) }
.progress .booked { background: var(--ring) }
.building > :is(p, dl) { margin-block: 0 }
.building .notes { column-gap: 1rem }
