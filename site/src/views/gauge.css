.gauge, .row-gauge { position: relative; }

.bands { display: grid; grid-template-columns: repeat(3, minmax(0, 1fr)); margin: 0; padding: 0; list-style: none; }

.bands li {
  display: grid;
  align-content: start;
  margin: 0;
  padding: 2.45rem 0.3rem 0 0.5rem;
  border-left: 2px solid var(--print);
  color: var(--grade);
  background:
    linear-gradient(90deg, transparent calc(100% - 1px), var(--rule) 0) 0 1.95rem / 10% 0.35rem repeat-x,
    linear-gradient(var(--grade-tint) 2.3rem, transparent 0);
  font-size: 0.9rem;
  line-height: 1.3;
}

.bands b { font: 700 1rem var(--font-form); letter-spacing: 0.08em; text-transform: uppercase; }
.outlook { color: var(--print); }

.bands .ruled-out {
  color: #6d6450;
  background: repeating-linear-gradient(135deg, #4a3f2a38 0 1px, transparent 1px 7px) 0 0 / 100% 2.3rem no-repeat;
}

.span { position: absolute; min-width: 2px; background: var(--carbon); }

/* The bar has a jaw at each end, like a caliper closing. */
.gauge .span {
  top: 0.2rem;
  height: 1.9rem;
  background:
    linear-gradient(var(--carbon) 0 0) left / 3px 100% no-repeat,
    linear-gradient(var(--carbon) 0 0) right / 3px 100% no-repeat,
    repeating-linear-gradient(115deg, var(--carbon) 0 4px, #5a5fc0 4px 6px) center / 100% 0.85rem no-repeat;
  transition: left 0.35s ease-out, width 0.35s ease-out;
}

.row-gauge {
  min-width: 6rem;
  height: var(--row-height, 1.65rem);
  background: linear-gradient(90deg, var(--accept-tint) 33.33%, var(--downgrade-tint) 0 66.67%, var(--reject-tint) 0);
}

.row-gauge .span { top: 32%; height: 36%; }

@media (max-width: 44rem) {
  .bands li { font-size: 0.78rem; }
  .bands b { display: block; }
}
