@import "stet/look";

/* The build works out the page's colors from this one, a deep harbor blue. */
@palette { color: #11587c }

:root {
  --font-heading: Charter, "Bitstream Charter", "Iowan Old Style", Georgia, serif;
  --font-size: 15px;

  /* Each side of the market has one color, wherever it appears. */
  --lease-out: light-dark(#b4530a, #f5a55b);
  --take-on: light-dark(#0b6fa8, #6cc0f2);
}
.lease_out { --side: var(--lease-out) }
.take_on { --side: var(--take-on) }
.side-text { color: var(--side); font-weight: 500 }
.side-mark { border-inline-start: 4px solid var(--side); padding-inline-start: 0.75rem }

.brand { font-family: var(--font-heading); font-size: 1.1rem; white-space: nowrap }
.account-links { flex-wrap: nowrap }
.account-links > a:not(.button) { display: flex; align-items: center; gap: 0.5rem; color: inherit; text-decoration: none }
.form-dialog { width: 28rem }
.form-dialog > h2 { margin-block-end: 1rem }
.side-mark small { white-space: normal }
.stats { margin-block-end: 2rem }
.card.stack:has(> .list) { --gap: 0.5rem }
.own-result { border-color: transparent; background: color-mix(in srgb, var(--primary) 7%, var(--card)) }
.own-result h2 { font-size: 1.3rem }
.year-ended { white-space: normal }
.why-cut { display: block; white-space: normal }
.turnout { font-family: var(--font-heading); font-size: 1.6rem; font-weight: 700 }
.facts { display: grid; grid-template-columns: 1fr auto; align-items: baseline; gap: 0.5rem 1rem; margin: 0 }
.facts dt { margin: 0; color: var(--muted-foreground); font-weight: 400 }
.facts dd { margin: 0; font-weight: 600; font-variant-numeric: tabular-nums; text-align: end }
.people { align-items: start }
.people li { flex-wrap: wrap }
.people li > div { flex-basis: 14rem }
.sample { max-width: 100%; font-size: min(0.9rem, 2.8vw); text-align: start }
.void { margin-inline-start: 0.75rem }
.short-form { max-width: 32rem }

/* A statement's dates are sorted by their lines' numbers, but aren't aligned as numbers are. */
.statement .numeric:first-child { text-align: start }
.statement th:first-child button { flex-direction: row }

/* A toast can stay until it's dismissed, so keep it off a phone's nav. */
@media (width < 48rem) { .toasts { --toasts-inset: auto 1rem 4.5rem auto } }

tr:has(.chosen-price) { --row-background: color-mix(in srgb, var(--primary) 12%, var(--background)); font-weight: 600 }

.sign-in { width: 100%; max-width: 24rem; margin-inline: auto }
.signed-out { visibility: hidden }
.sign-in-again { width: 26rem; border: 0; background: none; box-shadow: none }
.sign-in-again[open] { display: grid; gap: 1rem }
.sign-in-again > .row { order: -1 }
.sign-in-again::backdrop { background: var(--background) }
fieldset[name=code] { display: contents }
