fieldset { display: grid; gap: .4rem; min-width: 0; margin: 0; padding: 0; border: 0; }
fieldset + fieldset { margin-top: .9rem; }
legend { margin-bottom: .35rem; padding: 0; font: 1.1rem/1.3 var(--font-heading); }
