figure { display: grid; gap: 0.5rem; margin-inline: 0 }
figure > small { text-align: center }
figcaption { gap: 0.25rem 1.5rem; margin: 0; font-size: 0.875rem }
.key { color: var(--side); font-weight: 600 }
.key::before { content: ""; display: inline-block; width: 1.5rem; margin-inline-end: 0.5rem; border-top: 3px solid; vertical-align: middle }
.key.settled { color: var(--foreground) }
.key.settled::before { width: 0.65rem; height: 0.65rem; border: 0; border-radius: 50%; background: currentColor }

/* The labels are HTML, so they stay readable however narrow the drawing gets. */
.plot {
  position: relative;
  height: clamp(15rem, 36vw, 24rem);
  margin: 1.25rem 1.25rem 1.75rem 3.25rem;
  border-inline-start: 1px solid var(--input);
  font-size: 0.75rem;
  font-variant-numeric: tabular-nums;
  color: var(--muted-foreground);
}
svg { position: absolute; inset: 0; width: 100%; height: 100% }
polyline { fill: none; stroke: var(--side); stroke-width: 3; stroke-linejoin: round; vector-effect: non-scaling-stroke }
.price-tick { position: absolute; inset-inline: 0; border-top: 1px solid var(--border) }
.price-tick > span { position: absolute; right: calc(100% + 0.5rem); translate: 0 -50% }
.weight-tick { position: absolute; top: calc(100% + 0.4rem); translate: -50% }

.crossing {
  position: absolute;
  bottom: 0;
  left: 0;
  border: dashed var(--foreground);
  border-width: 1px 1px 0 0;
  background: color-mix(in srgb, var(--primary) 7%, transparent);
}
.crossing::after {
  content: "";
  position: absolute;
  top: -7px;
  right: -7px;
  width: 13px;
  height: 13px;
  border: 2px solid var(--card);
  border-radius: 50%;
  background: var(--foreground);
}
