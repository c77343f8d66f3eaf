.welcome {
  display: grid;
  grid-template-columns: repeat(auto-fit, minmax(min(20rem, 100%), 1fr));
  gap: 2rem 4rem;
  align-content: center;
  align-items: center;
  max-width: 64rem;
  min-height: 90dvh;
  margin-inline: auto;
  padding: 1.25rem;
}

.logo { width: 3rem; height: 3rem; color: var(--primary-text) }
h1 { font-size: clamp(1.875rem, 5vw, 2.5rem) }
.pitch { font-size: 1.0625rem }
.example { grid-template-columns: auto 1fr; gap: 1.25rem 1rem; align-items: start; margin-top: 1rem }

@media (min-width: 48rem) { .example { display: grid } }
