/* It stays in sight while they tick, above a phone's navigation. */
aside { position: sticky; bottom: 1rem; z-index: 1; border-color: var(--primary); box-shadow: 0 4px 24px rgb(0 0 0 / 0.18) }
@media (width < 48rem) { aside { bottom: 4.5rem } }
.summary { flex: 1 1 16rem }
.summary p { margin: 0 }
.summary b { font-size: 1.15rem }
label { font-weight: 400 }
