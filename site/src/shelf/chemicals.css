.in-store { display: inline-flex; align-items: center; gap: 0.4rem }
.in-store > span { width: 1.4rem; text-align: start }
