.groups { --gap: .35rem; }
.groups :global([role="option"]):has(.as-typed) { display: none; }
