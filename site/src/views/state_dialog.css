.groups { --gap: .35rem; }
