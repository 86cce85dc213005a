.naming { --gap: .35rem; }
