.white { gap: 0.9rem; }
.grounds { margin: 0; font-size: 1.1rem; }

.worst { flex: 1; }
.worst h2 { margin: 0; border-bottom: 1px solid; font-size: 0.95rem; }
.worst ol { margin: 0; padding: 0; font-size: clamp(1rem, 3vw, 1.45rem); }
.worst li { display: flex; flex-wrap: wrap; gap: 0 1rem; align-items: baseline; margin: 0; padding: 0.3rem 0; border-bottom: 1px dotted var(--rule); counter-increment: rank; }
.worst li::before { content: counter(rank) "."; }
.worst li span:first-child { flex: auto; }
.worst small { width: 11.5rem; color: inherit; font-size: 0.95rem; font-weight: 400; text-align: right; }

.signatures { display: flex; gap: 3rem; padding-top: 2.2rem; }
.signatures span { flex: 1; border-top: 1px solid; }

@media screen { .white { overflow: hidden auto; } }
