aside { display: grid; gap: 0.4rem; align-content: start; min-height: 0; padding-top: 2rem; overflow-y: auto; color: #e6ebe4; scrollbar-width: thin; }
h2.printed { margin: 0 0.5rem 0.4rem; color: #aebdb6; }

.commands { display: grid; padding: 0.3rem 0.5rem; border-radius: 0.5rem; }
.commands.is-open { color: #20241f; background: var(--yellow); }
.commands button { display: flex; gap: 0.2rem; align-items: center; justify-content: start; min-height: 1.55rem; color: inherit; font-size: 0.98rem; }
.commands button:hover { background: #ffffff1a; }

kbd { width: 1.45rem; padding: 0; border: 0; border-radius: 0.25rem; color: #f4f2ea; background: #475854; box-shadow: inset 0 -2px #0004; font: 700 0.95rem/1.45rem var(--font-form); text-align: center; }
kbd:last-of-type { margin-right: 0.45rem; color: #20241f; background: #e9e5d8; }

.tubs { display: grid; grid-template-columns: repeat(3, 1fr); gap: 0.2rem 0.5rem; margin: 0 0.5rem; font: 0.95rem var(--font-typed); }
.tubs div { display: flex; gap: 0.5rem; }
.tubs dt { color: var(--yellow); font: inherit; font-weight: 700; }
.tubs dd { margin: 0; }
