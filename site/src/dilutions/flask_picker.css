label { display: flex; align-items: center; gap: 0.5rem; font-size: 0.8rem }
select { flex: 1; height: 1.9rem; min-height: 0; padding-block: 0; font-size: 0.8rem }
.set-aside { margin: 0; font-size: 0.8rem }
