.welcome { display: grid; gap: 1rem; align-content: center; min-height: 100%; }
h1 { font-size: clamp(2.4rem, 4vw, 3.6rem); line-height: 1; color: #b93a32; }
