section { outline: none; overflow-wrap: anywhere; }
p { margin: 0 0 .7rem; }
b { color: var(--foreground); }
.lead { margin-bottom: .5rem; font: 1.2rem/1.3 var(--font-heading); }

.candidates {
  --gap: .4rem;
  max-height: 6rem;
  margin: -3px -3px .3rem;
  padding: 3px;
  overflow-y: auto;
}

.candidates button {
  border: 1px solid var(--wax);
  background: none;
  color: var(--wax);
  font-weight: 600;
}

.candidates button:hover { background: var(--destructive-soft); }

ul {
  max-height: 12rem;
  margin: .3rem 0 0;
  padding: 0;
  overflow-y: auto;
  color: var(--muted-foreground);
  list-style: none;
}

details { border: 0; }
