.day-strip { display: grid; gap: 0.3rem; margin-block: 0.4rem }

.lane {
  position: relative;
  height: 2.75rem;
  border: 1px solid var(--border);
  border-radius: 0.4rem;
  background: linear-gradient(90deg, var(--border) 1px, transparent 0) -1px 0 / calc(100% * 60 / var(--whole)) var(--card);
}
.lane > div {
  position: absolute;
  inset-block: 0.5rem;
  left: calc(100% * var(--from) / var(--whole));
  width: calc(100% * var(--for) / var(--whole));
  border-radius: 2px;
}
.lane > .together { inset-block: 0.15rem }

.busy { background: var(--input) }
.proposed { background: var(--primary) }
.together { background: var(--selected); outline: 1.5px solid var(--primary); outline-offset: 1px }

.scale { display: flex; justify-content: space-between }
.key { display: flex; gap: 1rem }
.key i { display: inline-block; width: 0.6rem; height: 0.6rem; margin-inline-end: 0.35rem; border-radius: 2px }
