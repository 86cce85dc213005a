.measures { --gap: .4rem; outline: none; }
.measures button { max-width: 100%; }
.measures button span { overflow: hidden; text-overflow: ellipsis; }
.add { border-style: dashed; }
