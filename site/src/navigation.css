a { position: relative }
.count {
  min-width: 1rem;
  padding-inline: 0.25rem;
  border-radius: 1rem;
  background: var(--primary);
  color: var(--primary-foreground);
  font-size: 0.65rem;
  font-weight: 700;
  line-height: 1rem;
  text-align: center;
}

@media (width < 48rem) {
  .count { position: absolute; inset-inline-start: 55%; top: 0.15rem }
}
