@import "stet/look";

@palette { color: #2c3192 }

/* A sheet has two inks: the form's own print, and the carbon blue of what's written on it. */
:root {
  --print: #4a3f2a;
  --rule: #4a3f2a66;
  --carbon: #2c3192;
  --accept: #17683b;
  --downgrade: #9a5200;
  --reject: #b3202a;
  --accept-tint: #2fa35c47;
  --downgrade-tint: #f0931e52;
  --reject-tint: #dc3b3b3d;
  --yellow: #fbf0b4;
  --pink: #f9dbdc;
  --bench: #22312e;
  --font-form: "Arial Narrow", "Liberation Sans Narrow", "Roboto Condensed", sans-serif-condensed, sans-serif;
  --font-typed: "Courier New", "Liberation Mono", monospace;
  --radius: 2px;
}

/* The sheet is read from a step away, so it grows with the screen. */
@media screen {
  :root { font-size: clamp(87.5%, min(1.9vh, 1.25vw), 150%); }
  body { background: radial-gradient(circle at 35% 0, #354a45, var(--bench) 70%) fixed var(--bench); }
}

.bench {
  display: grid;
  grid-template: minmax(0, 1fr) / minmax(0, 1fr) 19rem;
  gap: 0 1.9rem;
  max-width: 86rem;
  height: 100dvh;
  min-height: 44rem;
  margin: auto;
  padding: 0.8rem 1.4rem 1.2rem;
  overflow-x: clip;
  background: none;
}

main { display: flex; flex-direction: column; min-width: 0; min-height: 0; }

/* There may be several, and the pad can't scroll to what they push out of view. */
main > .alert { margin-bottom: 0.25rem; padding-block: 0.1rem; }

.paper {
  --paper: var(--yellow);
  --margin: 1.5rem;
  display: flex;
  flex-direction: column;
  flex: 1;
  min-height: 0;
  margin: 0;
  padding: 0 0 0 1.7rem;
  color: var(--print);
  /* The holes and the perforation down the left edge. */
  background:
    radial-gradient(circle, var(--bench) 0.28rem, transparent 0.33rem) 0 0 / 1.7rem 1.7rem repeat-y,
    linear-gradient(var(--rule) 50%, transparent 0) 1.65rem 0 / 1px 6px repeat-y,
    var(--paper);
  /* The other copies, underneath. */
  box-shadow: 1px 1px 1px #0004, 4px 4px 0 var(--next-copy, var(--pink)), 5px 5px 1px #0004, 8px 8px 0 #f4f2ea, 10px 14px 24px #0008;
}

.paper:has(> .white) { --paper: #fbfaf5; --next-copy: var(--yellow); }
.paper:has(> .blue) { --paper: #dbe9f4; --next-copy: var(--yellow); }
.paper:has(> .pink) { --paper: var(--pink); --next-copy: var(--yellow); }

.sheet-body { display: flex; flex: 1; flex-direction: column; gap: 0.55rem; min-height: 0; padding: 0.8rem var(--margin) 0.5rem; }

.printed { color: var(--print); font: 700 0.75rem/1.3 var(--font-form); letter-spacing: 0.08em; text-transform: uppercase; }
.carbon, .ruled td { color: var(--carbon); font-family: var(--font-typed); font-weight: 700; text-shadow: 0 0 1.5px #2c319240; }

.grade-accept { --grade: var(--accept); --grade-tint: var(--accept-tint); }
.grade-downgrade { --grade: var(--downgrade); --grade-tint: var(--downgrade-tint); }
.grade-reject { --grade: var(--reject); --grade-tint: var(--reject-tint); }

del { color: #6b6880; font-weight: 400; text-decoration: line-through 2px var(--reject); }

/* extra/data_table, as the ruled lines of a paper form. */
.ruled { flex: 1; min-height: 5rem; border: 0; border-radius: 0; background: none; scrollbar-width: thin; }
.ruled table { min-width: 0 !important; table-layout: auto; }
.ruled .range-cell { width: 28%; padding-right: 0; }
.ruled tr { --row-background: transparent; scroll-margin-top: 1.8rem; }
.ruled tr.marked { --row-background: #d5d7f5; }
.ruled :is(th, td) { height: 1.65rem; padding: 0 0.55rem; border-color: #4a3f2a2e; }
.ruled td { font-size: 1rem; }
.ruled th { color: var(--print); background: var(--paper); box-shadow: 0 1px var(--print); font: 700 0.75rem var(--font-form); letter-spacing: 0.08em; text-transform: uppercase; }
.loads { --row-height: 1.8rem; }
.ruled .contaminant td:is(:nth-child(3), :nth-child(6)) { color: var(--reject); }

/* On a narrow screen, the pad goes under the sheet and the whole page scrolls. */
@media screen and (max-width: 58rem) {
  .bench { grid-template: auto auto / minmax(0, 1fr); height: auto; padding-inline: 0.5rem 0.9rem; }
  .ruled { flex: none; max-height: 16rem; }
}

@media (max-width: 44rem) {
  .paper { --margin: 0.7rem; padding: 0; background: var(--paper); }
  .ruled :is(th, td) { padding: 0 0.25rem; }
  .ruled td { font-size: 0.85rem; }
  .lines td:nth-child(3) { white-space: normal; }
  .lines :is(th, td):last-child { display: none; }
}

.printout { display: none; }

@media print {
  :root { --print: black; --carbon: black; font-size: 10pt; }
  .bench { display: block; height: auto; min-height: 0; padding: 0; }
  .bench:has(.printout) > * { display: none; }
  .bench:has(.printout) > .printout { --figure-size: 3.4rem; --margin: 1rem; display: block; color: black; }
  .carbon { text-shadow: none; }
}

@media (prefers-reduced-motion: reduce) {
  * { animation: none !important; transition: none !important; }
}
