.verdict {
  --faint: #b9c8dc;
  display: grid;
  grid-template-columns: auto minmax(0, 1fr);
  grid-template-areas: "seal picker" "seal headline";
  align-items: center;
  gap: .25rem 1rem;
  padding: 1.2rem 1.4rem;
  border-radius: var(--panel-radius);
  background: linear-gradient(120deg, #14294a, #1e406b);
  color: #fff;
  overflow-wrap: anywhere;
  print-color-adjust: exact;
}

h2 {
  grid-area: headline;
  margin: 0;
  color: inherit;
  font: clamp(1.4rem, 2.6vw, 2.2rem)/1.15 var(--font-heading);
}

.seal {
  grid-area: seal;
  display: grid;
  place-items: center;
  width: 3.6rem;
  height: 3.6rem;
  border: 1.5px dashed var(--faint);
  border-radius: 50%;
  color: var(--faint);
}
.seal :global(svg) { width: 1.5rem; height: 1.5rem; }
.sealed {
  border: 0;
  border-radius: 48% 52% 45% 55% / 53% 46% 54% 47%;
  background: radial-gradient(circle at 35% 30%, #d4553f, #9c2a1e);
  box-shadow: inset 0 0 0 5px #b53827, inset 0 0 0 6.5px #7d1e15, 0 2px 6px #0006;
  color: #ffe3d2;
}
@media (prefers-reduced-motion: no-preference) { .sealed { animation: stamp .3s ease-in; } }
@keyframes stamp { from { opacity: 0; transform: scale(1.7) rotate(-20deg); } }

.room { display: grid; }
.room > * { grid-area: 1 / 1; }
.unseen { visibility: hidden; }
.unseen::before { content: attr(data-text); }

/* The warning lies over the room that's left for it, so that it can't move anything. */
.caution { grid-column: 1 / -1; position: relative; }
.caution:not(:has(.unseen)) { position: absolute; }
.caution :is(strong, .unseen) {
  margin-top: .6rem;
  padding: .5rem .75rem .5rem 2.3rem;
  font-weight: 600;
}
.caution strong {
  position: absolute;
  inset: 0 0 auto;
  border-radius: var(--radius);
  background: #ffd98a;
  color: #3b2600;
}
.caution :global(svg) { position: absolute; left: .75rem; height: 1lh; }

dl {
  grid-column: 1 / -1;
  display: grid;
  grid-template-columns: repeat(auto-fit, minmax(11rem, 1fr));
  gap: .8rem 1.5rem;
  margin: .7rem 0 0;
  padding-top: .9rem;
  border-top: 1px solid #fff3;
}
dt { color: var(--faint); font-size: .72rem; letter-spacing: .08em; text-transform: uppercase; }
dd { margin: 0; color: var(--faint); }
dt + dd { color: #fff; font: 1.2rem/1.4 var(--font-heading); }

@media (max-width: 44rem) {
  .verdict { grid-template-areas: "seal headline" "picker picker"; row-gap: .7rem; }
}
