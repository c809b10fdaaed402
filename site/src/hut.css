.hut { min-height: 100dvh; background: #3d2a20; }
.below { display: grid; gap: 2rem; max-width: 88rem; margin: auto; padding: 1.5rem clamp(0.5rem, 2vw, 2rem) 3rem; }

header { display: grid; gap: 0.4rem; text-align: center; color: var(--paper); }
h1 { font-size: clamp(1.6rem, 3.5vw, 2.6rem); }
