.book { overflow: hidden; border: 8px solid #7c2622; border-radius: 10px; background: var(--sheet); }
header { padding: 1.4rem 1.2rem 1.1rem; text-align: center; color: var(--faded); }
h2 { margin-bottom: 0.3rem; font-size: 1.9rem; color: var(--ink); }

.accounts { display: grid; grid-template-columns: repeat(auto-fit, minmax(13.5rem, 1fr)); }

.account {
  display: flex;
  flex-direction: column;
  padding: 1rem 1.1rem 1.2rem;
  box-shadow: -1px -1px var(--rule), 1px 0 var(--rule);
  font: 1.02rem/1.4 var(--font-heading);
}

h3 { display: flex; align-items: end; gap: 0.5rem; font-size: 1.7rem; font-style: italic; }
h3, .remark { color: var(--porter); }
h4 { margin: 1rem 0 0.2rem; }
.remark { margin-top: 0.5rem; font-weight: 700; }
.closing { margin-top: 1rem; }

/* The warden's hand. It falls back to plain letters, since a device's `cursive` can be hard to read. */
.pencil {
  margin-top: 0.9rem;
  font: 1rem/1.45 "Segoe Print", "Chalkboard SE", "Comic Sans MS", casual, var(--font-sans);
  color: #55585e;
  rotate: -2deg;
}

.signature { display: block; padding-right: 0.5rem; text-align: end; }

.relive { margin: 0.7rem 0 0.4rem; font: 600 0.85rem var(--font-sans); }
.go-back { align-self: start; margin: 0.1rem 0 -0.4rem -0.5rem; font: 600 0.8rem var(--font-sans); color: var(--porter); }

.improvised { color: #4d5c78; }
.meeting { padding: 0.1rem 0.35rem; border-radius: 3px; background: #fbeebd; color: var(--ink); }
button.meeting { display: block; margin: 0.25rem 0; font: inherit; text-align: start; white-space: normal; }
button.pointed-at { background: #f7cd46; }

.snapshot { display: grid; gap: 0.7rem; }
