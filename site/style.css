@import "stet/look";

@palette { color: #4f46b8 }

.lone { display: grid; place-items: center; min-height: 80dvh; padding: 1rem }
.lone > .card { width: 100%; max-width: 26rem }
.lone h1 { font-size: 1.4rem }
.me { color: inherit; text-decoration: none }
@media (width < 64rem) { .me .name { display: none } }
.fields { display: grid; gap: 1rem; grid-template-columns: repeat(auto-fit, minmax(9rem, 1fr)); align-items: start }
label [role=combobox] { width: 100% }

.signed-out { visibility: hidden }
.sign-in-again { width: 26rem; border: 0; background: none; box-shadow: none }
.sign-in-again[open] { display: grid; gap: 1rem }
.sign-in-again > .row { order: -1 }
.sign-in-again::backdrop { background: var(--background) }
fieldset[name=code] { display: contents }

.terms { display: grid; gap: 1rem; grid-template-columns: repeat(auto-fit, minmax(15rem, 1fr)); padding: 0; list-style: none }
.terms li { --gap: 0.5rem; align-content: start }
.terms svg { width: 1.75rem; height: 1.75rem; color: var(--primary-text) }

.pager { --gap: 0.25rem }
.legend { --gap: 0.5rem }
.week > .alert { max-width: none }
.cards { display: grid; gap: 1rem; grid-template-columns: repeat(auto-fill, minmax(min(19rem, 100%), 1fr)) }

/* A meeting's form has its quote at the side, or on a phone, just under the time. */
.planner { display: grid; gap: 1.25rem 3rem; max-width: none; align-items: start }
.planner > aside { padding: 1.25rem; border-radius: var(--radius); background: var(--muted) }
.weeks :is(table, tr, th, td) { --row-background: var(--muted); background: var(--muted) }
.weeks td { height: auto; padding-block: 0.3rem }
.weeks td:last-child { white-space: normal }
@media (width >= 56rem) {
  .planner { grid-template: auto auto 1fr / 1fr 1fr }
  .planner > * { grid-column: 1 }
  .planner > aside { grid-area: 1 / 2 / 4 }
}

.stats { margin-bottom: 0.75rem }
.shared-fee { margin-inline: 0.5rem; letter-spacing: normal; vertical-align: middle }
