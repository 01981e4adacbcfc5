.weeks.stale { opacity: 0.5; transition: opacity 0.2s 0.2s }
[role=status] { --gap: 0.6rem }
.total b { margin-inline-end: 0.25rem; font-size: 2rem; line-height: 1.1; letter-spacing: -0.02em }
