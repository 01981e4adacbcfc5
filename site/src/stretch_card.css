.stretch-card { display: flex; flex-direction: column; gap: 0.85rem; min-width: 0; overflow-wrap: anywhere }
.stretch-card :is(header, h2, p, ul) { margin: 0 }
header { display: flex; flex-wrap: wrap; align-items: start; justify-content: space-between; gap: 0.5rem }
h2 { font-size: 1.2rem }
.stretch-card .facts { margin-top: -0.7rem; color: var(--muted-foreground) }

ul { display: grid; gap: 0.6rem; margin: 0; padding: 0; list-style: none }
ul:empty { display: none }
small { display: block }
small:not(.warning) { color: var(--muted-foreground) }

.meetings li { padding-inline-start: 0.75rem; border-inline-start: 3px solid var(--border) }
.links { --gap: 1rem; font-size: 0.9em }
.links a { padding-block: 0.25rem }
.place { display: flex; align-items: center; gap: 0.3rem }
.notes { margin-top: 0.25rem; white-space: pre-wrap }

.team li { display: flex; align-items: center; gap: 0.6rem }

footer { display: flex; flex-wrap: wrap; align-items: center; gap: 0.5rem; margin-top: auto; padding-top: 0.85rem; border-top: 1px solid var(--border) }
.price { flex: 1 1 11rem }
.price b { font-size: 1.15rem }
.price:has(+ .price), .price + .price { flex-basis: 100% }
