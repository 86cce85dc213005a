ol { display: grid; gap: .4rem; margin: 0; padding: 0; list-style: none; outline: none; }

li {
  display: grid;
  grid-template-columns: 1.3rem minmax(0, 1fr) auto;
  align-items: center;
  gap: .3rem;
  margin: 0;
}

i { color: var(--muted-foreground); font: italic 1rem var(--font-heading); }
p { margin: 0; }
.add { justify-self: start; border-style: dashed; }
