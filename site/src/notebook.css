.notebook { padding-top: 1rem; border-top: 1px solid var(--rule); }
ol { margin: 0.5rem 0 0; padding: 0; list-style: none; }
li { display: grid; grid-template-columns: 2.7rem 1fr; align-items: baseline; margin: 0.4rem 0; }
p { padding-left: 0.6rem; border-left: 3px solid var(--porter); font: 1rem/1.35 var(--font-heading); }
time, .excuse { display: block; font: 0.78rem/1.5 var(--font-sans); color: var(--faded); }
