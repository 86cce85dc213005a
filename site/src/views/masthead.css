header {
  display: grid;
  grid-template-columns: minmax(0, 1fr) auto;
  gap: 0 1rem;
  margin-bottom: .8rem;
}

h1 { display: flex; align-items: center; gap: .5rem; color: var(--wax); }
.commands { --gap: .25rem; grid-area: 1 / 2 / 3; align-self: end; }

input {
  width: 100%;
  height: auto;
  margin-inline-start: -.3rem;
  padding: .1rem .3rem;
  border-color: transparent;
  background: none;
  box-shadow: none;
  font: clamp(1.1rem, 2.6vw, 2rem)/1.2 var(--font-heading);
  text-overflow: ellipsis;
}
input:hover, input:focus { border-color: var(--input); }

@media (max-width: 66rem) {
  header { grid-template-columns: minmax(0, 1fr); gap: .3rem; }
  .commands { grid-area: 3 / 1; }
}
