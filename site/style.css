@import "stet/look";

/* The build works out the page's colors from this one, which is the copper of a still. */
@palette { color: #9a4a1c; gray: warm }

:root { --font-heading: "Iowan Old Style", "Palatino Linotype", Georgia, "Liberation Serif", serif; --radius: 6px }

.account { color: inherit; text-decoration: none; --gap: .5rem }
.short-form { max-width: 28rem }
.field-pair { display: grid; grid-template-columns: 1fr 1fr; gap: .75rem; align-items: start }
.field-pair > * { min-width: 0 }
.exercises { display: grid; grid-template-columns: repeat(auto-fill, minmax(min(20rem, 100%), 1fr)); gap: 1rem; padding: 0; list-style: none }
.briefing { max-width: 48rem; white-space: pre-line; overflow-wrap: anywhere }
.two-lines small { display: block; color: var(--muted-foreground) }
.entry-dialog { width: 44rem }

.sign-in { width: 100%; max-width: 24rem; margin-inline: auto }
.signed-out { visibility: hidden }
.sign-in-again { width: 26rem; border: 0; background: none; box-shadow: none }
.sign-in-again[open] { display: grid; gap: 1rem }
.sign-in-again > .row { order: -1 }
.sign-in-again::backdrop { background: var(--background) }
fieldset[name=code] { display: contents }
