/* This is drawn on the verdict, which is dark in both color schemes. */
.picker {
  display: flex;
  flex-wrap: wrap;
  align-items: center;
  gap: .35rem;
  grid-area: picker;
  color-scheme: dark;
}

label { display: contents; color: var(--faint); font-weight: 400; }

.picker :global(input) { width: auto; height: 1.75rem; min-height: 0; padding-block: 0; border-color: #fff6; }
.picker :global(input), .small { background: #ffffff14; color: #fff; }
.small:enabled:hover { background: #fff3; }

.arrows { display: flex; gap: inherit; }
.left-out { margin-inline: .4rem; color: #ffd98a; }
.link { color: #fff; }
