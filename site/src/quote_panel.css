.quote.stale { opacity: 0.5; transition: opacity 0.2s 0.2s }
[role=status] { --gap: 0.6rem }
.amount { font-size: 2rem; font-weight: 700; line-height: 1.1; letter-spacing: -0.02em }
.first .amount { font-size: 1.25rem }

.alternatives { display: grid; gap: 0.4rem; margin-top: -0.4rem }
.alternatives button { justify-content: space-between; height: auto; padding-block: 0.55rem; background: var(--card); box-shadow: inset 0 0 0 1px var(--border); text-align: start; white-space: normal }
.alternatives button:hover { box-shadow: inset 0 0 0 1.5px var(--primary) }
.alternatives small { display: block; font-weight: 400 }
.alternatives b { white-space: nowrap }
