.picker { --gap: .4rem; }
