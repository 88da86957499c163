p { margin: 0; }
.track-record { padding: 0.5rem 0.7rem; border: 1px solid var(--print); font-size: 1.15rem; }

.small-stamp {
  display: inline-block;
  padding: 0 0.35rem;
  border: 2px solid;
  border-radius: 0.25rem;
  color: var(--grade);
  font: 700 0.85rem/1.25 var(--font-form);
  letter-spacing: 0.06em;
  text-transform: uppercase;
  rotate: -3deg;
}

.before { --bar: #a8888c; }
.now { --bar: var(--carbon); }

.comparison h2 { display: flex; flex-wrap: wrap; gap: 0 1.2rem; margin: 0 0 0.4rem; padding-top: 0.4rem; border-top: 3px double; }
.comparison h2 .before { margin-left: auto; }
.comparison h2 span { padding-left: 0.4rem; border-left: 0.9rem solid var(--bar); }
.comparison ul { display: grid; grid-template-columns: repeat(auto-fit, minmax(5.5rem, 1fr)); gap: 0.5rem 1.6rem; margin: 0; padding: 0; }
.comparison li { display: grid; grid-template: 1fr auto / 1fr 1fr; column-gap: 3px; align-items: end; margin: 0; text-align: center; }
.comparison li .printed { grid-area: 2 / span 2; padding-top: 0.2rem; border-top: 1px solid; }
.bar.now { grid-column: 2; }
.bar div { background: var(--bar); }
