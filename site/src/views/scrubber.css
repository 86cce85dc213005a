.scrubber { position: absolute; inset: -1.5rem 0 0; cursor: ew-resize; touch-action: pan-y; }

.later {
  position: absolute;
  inset: 0 -1rem 0 0;
  z-index: 2;
  border-left: 1.5px solid var(--foreground);
  background: linear-gradient(transparent 2.6rem, color-mix(in srgb, var(--card) 62%, transparent) 0);
  pointer-events: none;
}

span {
  position: absolute;
  padding: .1rem .5rem;
  border-radius: 4px;
  background: var(--foreground);
  color: var(--card);
  font-size: .75rem;
  white-space: nowrap;
}
