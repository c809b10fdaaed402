.hut { min-height: 100dvh; background: #3d2a20; }
.table { display: grid; gap: 2rem; max-width: 88rem; margin: auto; padding: 1.5rem clamp(0.5rem, 2vw, 2rem) 3rem; }
