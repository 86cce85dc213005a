.routes, .route { display: grid; grid-template-columns: minmax(0, 1fr); gap: .4rem; outline: none; }
.boxed { padding: .5rem; border: 1px solid var(--border); border-radius: var(--radius); }
header { display: flex; align-items: center; justify-content: space-between; gap: .3rem; }
.add { justify-self: start; border-style: dashed; }
