.earnings .number { display: grid; min-width: 5rem; text-align: end }
.earnings small { color: var(--muted-foreground) }
