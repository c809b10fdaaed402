.ask { justify-self: center; padding-inline: 1.6rem; }

.warden {
  display: grid;
  gap: 0.6rem;
  justify-self: center;
  width: min(100%, 40rem);
  padding: 1.1rem 1.2rem 1.2rem;
  border-radius: 10px;
  background: var(--sheet);
  outline: none;
}

.changes { display: grid; gap: 0.4rem; margin: 0; padding: 0; list-style: none; }
.changes li { margin: 0; padding-left: 0.7rem; border-left: 3px solid var(--porter); }
.promise { font-weight: 700; }
.difference { font: 1rem/1.4 var(--font-heading); }
.warden button { margin-top: 0.4rem; }
