.balance {
  display: flex;
  flex-wrap: wrap;
  gap: 0 1rem;
  justify-content: space-between;
  margin: 0;
  padding-top: 0.3rem;
  border-top: 3px double var(--print);
}

.balance div { display: flex; gap: 0.6rem; align-items: baseline; }
.balance dt { font-size: 0.85rem; }
.balance dd { margin: 0; font-size: 1.15rem; }

@media (max-width: 68rem) {
  .balance { gap: 0 0.5rem; }
  .balance div { display: block; }
  .balance dd { font-size: 1rem; }
}

.instructions { display: grid; flex: 1; gap: 2rem; align-content: center; margin: 0; padding: 1.5rem 8%; border-top: 1px solid; font-size: 1.1rem; }
.instructions li { display: grid; grid-template-columns: 4rem 1fr; margin: 0; counter-increment: step; }
.instructions li::before { content: counter(step); grid-row: span 2; color: var(--carbon); font: 700 3.6rem/1 var(--font-typed); }
.instructions b { font: 700 1.5rem var(--font-form); letter-spacing: 0.05em; text-transform: uppercase; }
