@import "stet/look";

/* The build works out the page's colors from this one, which is the copper of a still. */
@palette { color: #9a4a1c; gray: warm }

:root { --font-heading: "Iowan Old Style", "Palatino Linotype", Georgia, "Liberation Serif", serif; --radius: 6px }

.account { color: inherit; text-decoration: none; --gap: .5rem }
.short-form { max-width: 28rem }
.field-pair { display: grid; grid-template-columns: 1fr 1fr; gap: .75rem; align-items: start }
.field-pair > * { min-width: 0 }
.exercises { display: grid; grid-template-columns: repeat(auto-fill, minmax(min(20rem, 100%), 1fr)); gap: 1rem; padding: 0; list-style: none }
.other-rounds { --gap: .25rem .75rem; font-size: .875rem }
h1 .badge { font-family: var(--font-sans); letter-spacing: 0 }
.briefing { max-width: none; padding-inline-start: .75rem; border-inline-start: 3px solid var(--border); font: italic 1rem/1.5 var(--font-heading); white-space: pre-line; overflow-wrap: anywhere }
.two-lines small { display: block; color: var(--muted-foreground) }
.report { gap: 2rem }
.report > section { display: grid; grid-template-columns: minmax(0, 1fr); gap: .75rem }
.report header { display: flex; flex-wrap: wrap; gap: .5rem; justify-content: space-between }
/* A heading's place in the sort order reads like a count. */
.by-line th small { display: none }
.people { display: flex; flex-wrap: wrap; gap: 2.5rem }
.people > section { flex: 1 1 16rem; min-width: 0; margin: 0 }
.people > section:first-child { flex: 3 1 32rem }
.people li > div { min-width: min(16rem, 100%) }
.people form { margin-top: .75rem }
.entry-dialog { width: 48rem }

/* The screen for checking a copy. src/desk_layout.css places its ledger and slip. */
.desk .shortcuts { color: var(--muted-foreground); font-size: .8125rem }
.screen { gap: 1.25rem; outline: none }
.screen > header { justify-content: space-between }
.checked-so-far { min-width: 12rem; color: var(--muted-foreground) }
.correction, .correction .field-pair { gap: .5rem }
#slip-pager { scroll-margin-block: 4rem }

.sign-in { width: 100%; max-width: 24rem; margin-inline: auto }
.signed-out { visibility: hidden }
.sign-in-again { width: 26rem; border: 0; background: none; box-shadow: none }
.sign-in-again[open] { display: grid; gap: 1rem }
.sign-in-again > .row { order: -1 }
.sign-in-again::backdrop { background: var(--background) }
fieldset[name=code] { display: contents }
