.blue { overflow-y: auto; }
h2.printed { margin: 0.6rem 0 0; border-bottom: 1px solid; font-size: 0.95rem; }
p, dd { margin: 0; }

dl { display: grid; gap: 0.5rem; margin: 0; }
dl div { padding: 0.5rem 0.8rem; border: 1px solid var(--rule); background: var(--grade-tint, none); }
dt.printed { font-size: 0.95rem; }

.limits { grid-template-columns: repeat(auto-fit, minmax(14rem, 1fr)); font-size: 1.8rem; }
.allowance div { display: flex; flex-wrap: wrap; gap: 0 1rem; align-items: baseline; font-size: 1.25rem; }
.tub-list { grid-template-columns: repeat(auto-fill, minmax(8.5rem, 1fr)); font-size: 1.25rem; }
