ul { display: grid; gap: 0.3rem; margin: 0.3rem 0 0.6rem; padding: 0; list-style: none; }
li { display: flex; align-items: center; gap: 0.7rem; margin: 0; font-size: 0.95rem; }
li div { flex: 1; }
strong { color: var(--porter); }
small { color: var(--faded); }

.hindsight { display: grid; gap: 0.3rem; padding-top: 1rem; border-top: 1px solid var(--rule); font-size: 0.85rem; }
