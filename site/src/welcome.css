.welcome {
  display: grid;
  grid-template-columns: repeat(auto-fit, minmax(min(22rem, 100%), 28rem));
  place-content: center;
  align-items: center;
  gap: 2rem 4rem;
  min-height: 100dvh;
  padding: 1.5rem;
  background: linear-gradient(160deg, var(--selected), var(--background) 70%);
}
.pitch { --gap: 1.25rem }
.pitch :global(svg) { flex: none; width: 1.4rem; height: 1.4rem; color: var(--primary-text) }
.name { color: var(--primary-text); font-size: 1.2rem; font-weight: 700 }
h1 { font-size: clamp(1.6rem, 4vw, 2.5rem); line-height: 1.15 }
ol { display: grid; gap: 0.75rem; padding: 0; list-style: none }
.name, li { display: flex; align-items: center; gap: 0.75rem }
