.paper { background: var(--paper); }
h3, ol { font-family: var(--font-heading); }

h3 {
  margin: 0 0 .6rem;
  font-size: 1.1rem;
  font-variant: small-caps;
  letter-spacing: .05em;
  text-align: center;
}

ol {
  margin: 0;
  padding-inline-start: 1.4rem;
  font-size: 1rem;
  line-height: 1.45;
  overflow-wrap: anywhere;
}

li { margin-top: .5rem; }
p { margin: 0; }

.alternative { margin-top: .4rem; padding-inline-start: .6rem; }
.lettered { padding-inline-start: 1.8rem; }
.lettered li { margin-top: .2rem; }
.lettered li::marker { content: "(" counter(list-item, lower-alpha) ") "; }
