h3 { margin: .8rem 0 .3rem; font: 1.05rem/1.3 var(--font-heading); }
header + h3 { margin-top: 0; }
h3 + p { margin: 0; }
ul { display: grid; gap: .4rem; margin: 0; padding: 0; list-style: none; }
li { display: grid; gap: .15rem; margin: 0; }
li p { display: flex; align-items: center; gap: .4rem; margin: 0; overflow-wrap: anywhere; }
b { flex: none; margin-inline-start: auto; font-variant-numeric: tabular-nums; }
.met :global(svg), .met b { color: var(--met); }

.track {
  position: relative;
  display: flex;
  height: .65rem;
  border-radius: 2px;
  background: var(--secondary);
}

.part { background: var(--counted); box-shadow: inset -1.5px 0 var(--card); }
/* With this many blocks, the gaps between them would hide the color. */
.track:has(> :nth-child(40)) .part { box-shadow: none; }
.met .part { background: var(--met); }
.met .part.trigger { background: var(--wax); }

.threshold {
  position: absolute;
  inset-block: -3px;
  width: 2px;
  margin-left: -2px;
  background: var(--foreground);
}

.key { color: var(--muted-foreground); font-size: .75rem; line-height: 1; }

.key::before {
  content: "";
  display: inline-block;
  width: .6rem;
  height: .6rem;
  margin-right: .3rem;
  background: var(--wax);
}
