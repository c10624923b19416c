.leaf {
  display: grid;
  flex: none;
  width: 4.25rem;
  overflow: hidden;
  border: 1px solid var(--border);
  border-radius: 0.6rem;
  background: var(--card);
  text-align: center;
}
.leaf span { padding: 0.15rem; background: var(--selected); color: var(--primary-text); font-size: 0.8rem; font-weight: 600 }
.leaf strong { padding: 0.45rem 0 }

.places { display: flex; flex-wrap: wrap; gap: 3px }
.places i { width: 1.1rem; height: 0.55rem; border-radius: 3px; background: var(--accent) }
.places .taken { background: var(--input) }
.places .added { background: var(--ring) }
