.welcome {
  display: grid;
  grid-template-columns: repeat(auto-fit, minmax(min(19rem, 100%), 1fr));
  gap: 2rem 3rem;
  align-items: center;
  padding: clamp(1.25rem, 4vw, 3rem);
  border-radius: calc(var(--radius) * 2);
  background: linear-gradient(150deg, #0b2f4a, #11587c);
}
.welcome > .stack, .welcome h1 { color: #fff }
.welcome h1 { font-size: clamp(1.9rem, 4vw, 2.7rem); line-height: 1.1 }
.welcome p, .welcome li { color: #cfe4f1 }
.welcome ol { display: grid; gap: 0.9rem; margin: 0.5rem 0 0; padding-inline-start: 1.3rem }
.welcome strong { display: block; color: #fff }

.tiles {
  display: grid;
  grid-template-columns: repeat(auto-fill, minmax(min(17rem, 100%), 1fr));
  gap: 1rem;
  padding: 0;
  list-style: none;
}
.tile { position: relative; display: flex; flex-direction: column; gap: 0.3rem; margin: 0 }
li.tile:hover { border-color: var(--primary) }
.tile > * { margin: 0 }
.tile h3 { font-size: 1.2rem }
.tile h3 a { color: inherit; text-decoration: none }
/* The link covers its whole tile. */
.tile h3 a::after { content: ""; position: absolute; inset: 0 }
.tile .muted { font-size: 0.875rem }
.figure { font-weight: 600; color: var(--primary-text) }
.price-row { display: flex; align-items: center; justify-content: space-between; gap: 1rem }
.price-row p { margin: 0; color: var(--muted-foreground); white-space: nowrap }
.price-row strong { font-size: 1.75rem; font-variant-numeric: tabular-nums; color: var(--foreground) }
.round-tile { border-color: color-mix(in srgb, var(--primary) 25%, var(--card)); background: color-mix(in srgb, var(--primary) 7%, var(--card)) }
.round-tile .badge { background: var(--primary); color: var(--primary-foreground) }
.price-row :global(svg) { min-width: 0 }
