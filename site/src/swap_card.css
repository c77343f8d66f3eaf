.swap { background: var(--selected); border-color: color-mix(in srgb, var(--primary) 25%, transparent) }
.swap > .row { justify-content: space-between }
.swap h2 { font-size: 1.375rem }
.pair { display: grid; grid-template-columns: 1fr auto 1fr; gap: 0.75rem }
.van { display: grid; gap: 0.875rem; padding: 1rem; border-radius: var(--radius); background: var(--card) }

.exchange {
  display: grid;
  place-items: center;
  place-self: center;
  width: 2.25rem;
  height: 2.25rem;
  border-radius: 50%;
  background: var(--card);
  color: var(--primary-text);
}

.forecast { display: grid; grid-template-columns: 2.25rem 1fr auto; gap: 0.125rem 0.5rem; align-items: baseline }
.forecast b { font-weight: 600 }
.forecast small { display: inline-block }
.bar { grid-column: 2 / -1 }

@media (max-width: 52rem) {
  .pair { grid-template-columns: 1fr }
  .exchange { rotate: 90deg }
}
