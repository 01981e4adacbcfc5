.welcome { display: grid; align-items: center; justify-items: center; min-height: 100dvh }
.card { width: min(24rem, 100% - 2rem); margin-block: 2rem }

.pitch { --gap: 1.5rem; place-self: stretch; align-content: center; justify-content: center; padding: clamp(1.5rem, 6vw, 5rem); background: var(--selected) }
.name { color: var(--primary-text); font-size: 1.1rem; font-weight: 700 }
h1 { font-size: clamp(1.6rem, 3vw, 2.5rem); line-height: 1.15 }

figure { display: grid; gap: 0.4rem; justify-items: start; margin: 0 }
.stretch { display: flex; align-items: center; gap: 0.3rem; padding: 0.35rem 0.7rem 0.35rem 0.35rem; border: 1.5px solid var(--primary); border-radius: 0.5rem; background: var(--card); color: var(--primary-text) }
.stretch span { height: 1.75rem; border-radius: 0.25rem; background: var(--primary) }
.stretch :global(svg) { width: 1.25rem; height: 1.25rem; margin-inline-start: 0.3rem }

@media (width >= 56rem) {
  .welcome { grid-template-columns: 1fr 1fr }
}

@media (width < 56rem) {
  figure { display: none }
}
