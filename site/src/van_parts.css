/* A British rear number plate, which is yellow in the dark too. */
.plate {
  display: inline-block;
  width: max-content;
  max-width: 10em;
  padding: 0 0.4em;
  border: 1px solid #0005;
  border-radius: 0.22em;
  background: #ffd83d;
  color: #16181d;
  font-weight: 700;
  letter-spacing: 0.05em;
  text-transform: uppercase;
  white-space: normal;
}

.allowance { display: grid; gap: 0.35rem; min-width: 13rem; width: 100% }
.allowance small { display: flex; flex-wrap: wrap; justify-content: space-between; gap: 0 0.75rem; white-space: nowrap }
.allowance b { font-weight: 600 }
.track { position: relative; height: 0.5rem; margin-top: 0.25rem; border-radius: 2px; background: var(--border) }
.track span { position: absolute; inset-block: 0; inset-inline-start: 0; border-radius: 2px }
.beyond { background: var(--destructive) }
.projected { background: color-mix(in srgb, var(--primary-text) 40%, var(--background)) }
.driven { background: var(--primary-text) }
.track .limit { inset-block: -0.2rem; border-inline-end: 2px solid var(--foreground); border-radius: 0 }

.legend { display: flex; flex-wrap: wrap; justify-content: end; gap: 1rem }
.legend i { display: inline-block; width: 1rem; height: 0.5rem; margin-inline-end: 0.4rem; border-radius: 2px }
