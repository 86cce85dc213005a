.timeline {
  --names: 11rem;
  position: relative;
  isolation: isolate;
  padding-block: 2.9rem 1.4rem;
  user-select: none;
}

.timeline, .legend { print-color-adjust: exact; }
.plot { position: absolute; inset: 1.5rem 0 0 var(--names); }

.tick, .in-force { position: absolute; inset-block: 0; font-size: .72rem; white-space: nowrap; }
.tick { top: 1.1rem; border-left: 1px solid var(--border); color: var(--muted-foreground); }
.tick span { position: absolute; bottom: 100%; translate: -50%; }

.in-force {
  top: 1.1rem;
  right: 0;
  border-left: 1.5px solid var(--wax);
  background: color-mix(in srgb, var(--wax) 6%, transparent);
}

.in-force span {
  position: absolute;
  bottom: .1rem;
  left: min(.3rem, 100% - 3rem);
  color: var(--wax);
  font-weight: 700;
}

.lane {
  display: grid;
  grid-template-columns: var(--names) minmax(0, 1fr);
  min-height: 1.4rem;
  font-size: .82rem;
}

.name {
  align-self: center;
  padding-right: .5rem;
  overflow: hidden;
  text-overflow: ellipsis;
  white-space: nowrap;
}

.condition .name { padding-block: .15rem; line-height: 1.15; overflow-wrap: anywhere; white-space: normal; }

.heading { font: 700 .9rem var(--font-heading); }

.together {
  min-height: 1.9rem;
  margin-bottom: .5rem;
  padding-bottom: .4rem;
  border-bottom: 1px solid var(--border);
  font-weight: 700;
}

/* Presses go through to the scrubber, except on an action's mark. */
.marks { position: relative; pointer-events: none; }
.marks::before {
  content: "";
  position: absolute;
  inset: 50% 0 auto;
  border-top: 1px dotted var(--border);
}
.marks > * { position: absolute; top: 50%; translate: 0 -50%; }
.marks > .mark { translate: -50% -50%; cursor: pointer; pointer-events: auto; }
.marks > .mark:hover { scale: 1.35; }

.bar { border-radius: 2px; }
.holds { height: 6px; background: color-mix(in srgb, var(--met) 55%, var(--card)); }
.together .holds { height: 11px; background: var(--met); }
.counted { height: 4px; background: var(--counted); }
.bound { height: 11px; background: var(--bound); }

.mark { width: 11px; min-width: 0; height: 11px; min-height: 0; padding: 0; border-radius: 50%; }
.kind-signature { border: 1.5px solid var(--muted-foreground); background: var(--card); }
.kind-ratification { background: var(--bound); box-shadow: 0 0 0 1.5px var(--card); }

.kind-withdrawal {
  border-radius: 1px;
  background: var(--warning-mark);
  box-shadow: 0 0 0 1.5px var(--card);
  rotate: 45deg;
}

.opening { width: 4px; height: 14px; border-radius: 1px; background: var(--foreground); }
.marks > .opening { pointer-events: none; }

.trigger { background: var(--wax); box-shadow: 0 0 0 2px var(--card), 0 0 0 3.5px var(--wax); }

.legend {
  display: flex;
  flex-wrap: wrap;
  justify-content: center;
  gap: .3rem 1.2rem;
  margin: .9rem 0 0;
  padding: 0;
  font-size: .8rem;
}

.legend li { display: flex; align-items: center; gap: .45rem; margin: 0; }
.legend .bar { width: 1.4rem; }
.hint { margin: .4rem 0 0; font-size: .8rem; text-align: center; }

@media (max-width: 44rem) {
  .timeline { --names: 6rem; }
  .tick:nth-child(even) span { display: none; }
}
