.week-grid {
  --minute: 0.08rem;
  --heading: 2.75rem;
  display: flex;
  border: 1px solid var(--border);
  border-radius: var(--radius);
  background: var(--card);
  overflow: clip;
}

.hours { padding: var(--heading) 0.6rem 0; color: var(--muted-foreground); font-size: 0.72rem; text-align: end }
.hours span { display: block; height: calc(60 * var(--minute)); padding-top: 0.15rem }

.day { flex: 1; min-width: 0; border-inline-start: 1px solid var(--border) }
.day h2 {
  display: flex;
  align-items: center;
  justify-content: space-between;
  height: var(--heading);
  padding-inline: 0.6rem;
  color: var(--muted-foreground);
  font-size: 0.9rem;
  font-weight: 500;
}
.day h2 b { color: var(--foreground) }
.today h2 b { padding: 0.15rem 0.5rem; border-radius: 1rem; background: var(--primary); color: var(--primary-foreground) }

.track {
  position: relative;
  height: calc(var(--for) * var(--minute));
  background: linear-gradient(var(--border) 1px, transparent 0) 0 0 / 100% calc(60 * var(--minute));
}
.past .track { background-color: color-mix(in oklab, var(--muted) 60%, transparent) }

.stretch, .meeting, .slot {
  position: absolute;
  top: calc(var(--from) * var(--minute));
  height: calc(var(--for) * var(--minute));
  min-height: 1.2rem;
  overflow: hidden;
}

.slot { --for: 30; inset-inline: 0.25rem; padding: 0.3rem 0.45rem; border-radius: 0.4rem; font-size: 0.78rem; text-decoration: none; opacity: 0 }
.slot:hover { background: var(--selected); opacity: 1 }

.stretch {
  display: flex;
  align-items: stretch;
  gap: 0;
  inset-inline-start: 0.25rem;
  width: calc(100% - 0.5rem);
  padding: 0;
  border-radius: 0.4rem;
  background: color-mix(in oklab, var(--tone) 24%, var(--card));
  font-size: 0.78rem;
  line-height: 1.2;
  text-align: start;
}
.stretch::after { content: ""; position: absolute; inset: 0; border: 1.5px solid var(--tone); border-radius: inherit }
.stretch.covered { --tone: var(--success-mark) }
.stretch.half { --tone: var(--warning-mark) }
.stretch.open { --tone: var(--destructive) }
.stretch.open::after { border-style: dashed }
.stretch:hover::after { border-width: 2.5px }
.stretch.mine { box-shadow: 0 0 0 3px var(--primary) }

.meetings { position: relative; flex: 1; min-width: 0 }
.meeting {
  display: flex;
  flex-wrap: wrap;
  align-content: start;
  column-gap: 0.4rem;
  inset-inline: 0;
  padding: 0.15rem 0.45rem;
  background: color-mix(in oklab, var(--tone) 6%, var(--card));
  box-shadow: 0 -1px color-mix(in oklab, var(--tone) 35%, var(--card));
}
.meeting b { width: 100%; overflow: hidden; font-weight: 600; text-overflow: ellipsis; white-space: nowrap }
.meeting small { color: var(--muted-foreground); font-size: 0.7rem; white-space: nowrap }
.meeting.busy { background: var(--muted) }
.meeting.busy b { color: var(--muted-foreground); font-weight: 500 }

.rail { display: grid; flex: none; align-content: start; justify-items: center; min-width: 3.1rem; padding: 0.15rem 0.2rem }
.rail b { display: flex; align-items: center; gap: 0.2rem; font-weight: 600 }
.rail :global(svg) { width: 0.85rem; height: 0.85rem }
.rail small { color: inherit; font-size: 0.7rem }

.no-meetings { display: none }

@media (width < 64rem) {
  .no-meetings { display: block }
  .week-grid { display: grid }
  .hours, .slot { display: none }
  .day { border-inline-start: 0 }
  .day + .day { border-top: 1px solid var(--border) }
  .track { display: grid; gap: 0.6rem; height: auto; padding: 0 0.6rem 0.75rem; background: none }
  .past .track { background: none }
  .stretch, .meeting { position: relative; inset: auto; width: auto; height: auto; font-size: 0.95rem }
  .meeting, .rail { padding: 0.5rem 0.7rem }
  .meeting small, .rail small { font-size: 0.8rem }
}
