.trigger { color: var(--wax); font-weight: 600; }
