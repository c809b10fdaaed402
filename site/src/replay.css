.replay {
  display: grid;
  grid-template-columns: repeat(auto-fit, minmax(min(26rem, 100%), 1fr));
  overflow: hidden;
  border-radius: 10px;
  background: var(--sheet);
}

.timetable { display: grid; grid-template-columns: minmax(0, 1fr); gap: 0.7rem; align-content: center; padding: 1.2rem; }
h2 { font-size: 1.6rem; }
.controls { display: flex; align-items: center; gap: 0.8rem; }
.controls button { min-width: 8.2rem; }
input { flex: 1; min-width: 0; }
time { width: 3.2rem; font: 700 1.3rem var(--font-heading); text-align: end; }
