.entry {
  padding: 0.7rem var(--margin) 0.6rem;
  border-top: 2px dashed var(--rule);
  background: color-mix(in srgb, var(--paper), white 40%);
}

.boxes { display: flex; gap: 0.5rem 0.9rem; align-items: end; min-height: 4.1rem; outline: none; }

h2 {
  min-width: 8.5rem;
  margin: 0 0 0.7rem;
  font: 700 1.15rem/1.1 var(--font-form);
  letter-spacing: 0.04em;
  text-transform: uppercase;
}

.box {
  display: flex;
  flex: 1;
  flex-wrap: wrap;
  align-items: baseline;
  justify-content: space-between;
  min-width: 0;
  max-width: 16rem;
}

.echo { color: var(--carbon); font: 700 0.85rem/1.25rem var(--font-typed); }
.box .printed { line-height: 1.25rem; }
.wrong .echo { color: var(--reject); }

[role="textbox"] {
  width: 100%;
  min-height: 2.8rem;
  padding: 0.2rem 0.6rem;
  border: 1.5px solid var(--rule);
  font-size: 1.75rem;
  line-height: 2.2rem;
  overflow-wrap: anywhere;
}

.has-cursor [role="textbox"] { outline: 3px solid var(--carbon); outline-offset: -2px; background: #fffef6; }
.entry:has(.tone-refused) .has-cursor [role="textbox"] { outline-color: var(--reject); }
.has-cursor [role="textbox"]::after { content: ""; margin-left: 2px; border-right: 2px solid; animation: blink 1.1s steps(1) infinite; }
.has-cursor .prefilled { background: #c9cdf6; }

.message { margin-top: 0.45rem; font-size: 0.92rem; }
.message p { margin: 0; padding: 0.25rem 0; }
.notice { color: var(--carbon); font-weight: 600; }
.message .notice:not(.tone-done) { padding-inline: 0.6rem; color: white; }
.tone-stamped { background: var(--carbon); }
.tone-withdrawn { background: var(--downgrade); }
.tone-refused { background: var(--reject); }

@keyframes blink { 60% { opacity: 0; } }

@media (min-width: 58rem) {
  .entry { position: sticky; bottom: 0; z-index: 5; }
}

@media (max-width: 44rem) {
  .boxes { flex-wrap: wrap; gap: 0 0.5rem; align-items: start; }
  h2 { width: 100%; margin: 0; }
  .echo { order: 1; min-height: 1.25rem; font-size: 0.7rem; }
  [role="textbox"] { font-size: 1.35rem; }
}
