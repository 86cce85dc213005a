@import "stet/look";

@palette { color: #23508c; gray: warm }

:root {
  --font-heading: "Iowan Old Style", "Palatino Linotype", Palatino, Georgia, "Liberation Serif", serif;
  --background: var(--card);
  --radius: 6px;
  --panel-radius: 10px;
  --desk: light-dark(#f3efe6, #131416);
  --paper: light-dark(#fffcf3, #201e19);
  --wax: light-dark(#b53827, #f08570);
  --bound: light-dark(#23508c, #7fb0f0);
  --counted: light-dark(#a9c0de, #46628a);
  --met: light-dark(#2f7d5b, #62c497);
}

html, body { background: var(--desk); }

/* The frame */

.page { max-width: 96rem; margin: 0 auto; padding: 1rem 1.5rem 3rem; }

.desk { display: grid; grid-template-columns: 25rem minmax(0, 1fr); align-items: start; gap: 1rem; }
.drafting, .findings { display: grid; grid-template-columns: minmax(0, 1fr); gap: 1rem; }

.pair {
  display: grid;
  grid-template-columns: repeat(auto-fit, minmax(min(19rem, 100%), 1fr));
  gap: 1rem;
}

@media (max-width: 66rem) {
  .page { padding-inline: .75rem; }
  .desk { grid-template-columns: minmax(0, 1fr); }

  /* In one column, the answer comes first and the long text last. */
  .drafting, .findings { display: contents; }
  .verdict { order: -1; }
  .paper { order: 1; }
}

/* Panels */

.panel {
  padding: 1rem 1.2rem 1.2rem;
  border: 1px solid var(--border);
  border-radius: var(--panel-radius);
  background: var(--card);
}

.panel > header {
  display: flex;
  flex-wrap: wrap;
  align-items: center;
  justify-content: space-between;
  gap: .5rem;
  margin-bottom: .6rem;
}

h1, .panel > header h2 {
  margin: 0;
  font: 700 .75rem var(--font-sans);
  letter-spacing: .09em;
  text-transform: uppercase;
}

.panel > header h2 { color: var(--muted-foreground); }

/* These actions in the register come after the day that's being shown. */
tr:has(.left-out) { opacity: .55; }

/* A line of the clause, whose fields are among its words */

.phrase {
  display: flex;
  flex-wrap: wrap;
  align-items: center;
  gap: .3rem .4rem;
  min-width: 0;
  font-weight: 400;
}

.phrase :is(input, select) {
  width: auto;
  min-width: 0;
  max-width: 100%;
  color: var(--primary-text);
  font-weight: 600;
}

.phrase select { field-sizing: content; }
.phrase input[type="number"] { width: 4.2rem; }

/* Dialogs */

dialog h2 { font: 1.5rem var(--font-heading); }
