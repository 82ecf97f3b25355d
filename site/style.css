@import "stet/look";

/* The build works out the page's colors from this one, a deep harbor blue. */
@palette { color: #11587c }

:root { --font-heading: Charter, "Bitstream Charter", "Iowan Old Style", Georgia, serif }

.brand { font-family: var(--font-heading); font-size: 1.1rem; white-space: nowrap }
.account-links { flex-wrap: nowrap }
.account-links > a:not(.button) { display: flex; align-items: center; gap: 0.5rem; color: inherit; text-decoration: none }
.form-dialog { width: 28rem }
.form-dialog > h2 { margin-block-end: 1rem }
.short-form { max-width: 32rem }

.sign-in { width: 100%; max-width: 24rem; margin-inline: auto }
.signed-out { visibility: hidden }
.sign-in-again { width: 26rem; border: 0; background: none; box-shadow: none }
.sign-in-again[open] { display: grid; gap: 1rem }
.sign-in-again > .row { order: -1 }
.sign-in-again::backdrop { background: var(--background) }
fieldset[name=code] { display: contents }
