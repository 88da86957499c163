.result { container-type: inline-size; display: flex; flex-wrap: wrap; gap: 0.5rem 1rem; align-items: center; justify-content: space-between; }

.range { display: grid; grid-template-columns: repeat(3, auto); column-gap: 1.2rem; align-items: baseline; }
.range h2 { grid-column: 1 / -1; margin: 0; }
.range p { display: grid; margin: 0; font-size: 0.9rem; line-height: 1.1; }
.range b { font-size: var(--figure-size, clamp(2.6rem, (100cqi - 23rem) / 6, 5.2rem)); line-height: 1; letter-spacing: -0.04em; }
.range small { margin-left: 0.15em; color: inherit; font-size: 0.45em; }
.to { font-size: 1.4rem; }

.stamp-place { display: grid; flex: 0 1 18rem; place-items: center; min-height: 6.2rem; }
.unstamped { display: grid; place-items: center; width: 100%; height: 100%; margin: 0; border: 1.5px dashed var(--rule); border-radius: 0.6rem; font-size: 0.9rem; }

.stamp {
  display: grid;
  justify-items: center;
  padding: 0.3rem 1rem 0.4rem;
  border: 0.45rem double;
  border-radius: 0.7rem;
  color: var(--grade, var(--print));
  font: 700 0.95rem/1.1 var(--font-form);
  letter-spacing: 0.1em;
  text-transform: uppercase;
  white-space: nowrap;
  rotate: -6deg;
  mask: url(./worn-ink.svg);
  animation: land 0.28s cubic-bezier(0.6, 0, 0.9, 0.6);
}

.stamp strong { font-size: 3.2rem; font-weight: 700; line-height: 1; letter-spacing: 0.06em; }
.grade-downgrade strong { font-size: 2.5rem; line-height: 1.2; letter-spacing: 0.02em; }

.amendments { display: flex; flex-wrap: wrap; gap: 0.2rem 1.4rem; align-items: baseline; margin: 0; padding: 0; font-size: 0.9rem; list-style: none; }
.amendments li { margin: 0; }
.old-stamp { display: inline-block; padding: 0 0.4rem; border: 2px solid; border-radius: 0.25rem; font: 700 1rem var(--font-form); letter-spacing: 0.08em; text-transform: uppercase; rotate: -4deg; }

@media screen and (max-width: 44rem) { .stamp-place { flex-grow: 1; min-height: 7rem; } }

@media print { .stamp { mask: none; animation: none; } }

@keyframes land {
  from { opacity: 0; rotate: -16deg; scale: 2.4; }
  85% { opacity: 1; scale: 0.95; }
}
