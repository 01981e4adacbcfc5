.list > li { align-items: center }
.list :global(svg) { flex: none; width: 1.25rem; height: 1.25rem }
.list small { white-space: normal }
