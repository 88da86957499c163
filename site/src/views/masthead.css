.masthead { display: flex; gap: 0.6rem; align-items: center; }
.masthead :global(svg) { flex: none; width: 1.5rem; height: 1.5rem; }

h1 {
  margin: 0;
  font: 700 clamp(1.05rem, 4vw, 1.45rem)/1.3 var(--font-form);
  letter-spacing: 0.06em;
  text-transform: uppercase;
}

.serial { margin-left: auto; color: var(--reject); font: 700 clamp(1rem, 4vw, 1.35rem) var(--font-typed); white-space: nowrap; }

.particulars { display: flex; flex-wrap: wrap; gap: 1px; margin: 0; border: 1px solid var(--print); }
.particulars div { flex: auto; padding: 0.2rem 0.6rem; outline: 1px solid var(--rule); }
dd { margin: 0; font-size: 1.05rem; line-height: 1.3; }

@media (max-width: 44rem) {
  .copy-name { display: none; }
}
