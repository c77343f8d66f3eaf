@import "stet/look";

/* The build works out the page's colors from this one. `stet doc PAGE-PARTS.look` has the other settings, and the classes. */
@palette { color: #1d4f91 }

.sign-in { width: 100%; max-width: 24rem; margin-inline: auto }
.signed-out { visibility: hidden }
.sign-in-again { width: 26rem; border: 0; background: none; box-shadow: none }
.sign-in-again[open] { display: grid; gap: 1rem }
.sign-in-again > .row { order: -1 }
.sign-in-again::backdrop { background: var(--background) }
fieldset[name=code] { display: contents }

/* A name may have no spaces. tables.column gives its cells the class "wrap" too. */
main, dialog { overflow-wrap: anywhere }
.own-name { max-width: 14rem; overflow: hidden; text-overflow: ellipsis }

/* A browser won't break some text at all, such as a run of joined emoji, so a cell cuts that off. Its max-width only limits what it asks for, and it still shares any spare room. */
@media (min-width: 40rem) { td.wrap { min-width: 6.5rem; max-width: 10.25rem; overflow: hidden } }

main > .stats { margin-block: 1.5rem }
main > .alert { max-width: none }
dialog form > p { margin: 0 }
.columns > section > header { min-height: 1.75rem }
.short-form { max-width: 28rem }
.field-pairs { display: grid; grid-template-columns: repeat(auto-fill, minmax(10rem, 1fr)); gap: 1rem }
.two-lines { display: grid; gap: 0.125rem }
.charge { font-weight: 650 }

/* A list of labels, each with its value at the far end of the line. */
.facts { display: block }
.facts > div { display: flex; align-items: baseline; justify-content: space-between; gap: 1rem; padding-block: 0.35rem }
.facts dt { flex: none; color: var(--muted-foreground) }
.facts dd { margin: 0; text-align: end; font-variant-numeric: tabular-nums }
.facts > .total { border-top: 1px solid var(--border); font-weight: 650 }
