.stubs { display: flex; flex: none; flex-wrap: wrap; gap: 0.25rem; margin: 0; padding: 0 0 0 1.7rem; border: 0; box-shadow: none; }

.stubs button {
  min-height: 0;
  height: 2rem;
  margin: 0;
  padding: 0 0.8rem;
  border: 0;
  border-radius: 0.35rem 0.35rem 0 0;
  color: #2b2414;
  background: #bdb585;
  box-shadow: inset 0 -5px 6px -4px #0007;
  font-size: 0.88rem;
}

.stubs [aria-current="true"] { background: var(--yellow); box-shadow: none; }

/* With many trucks waiting, the stubs shrink to their numbers. */
.stubs:has(> :global(:nth-child(6))) .standing { display: none; }

@media (max-width: 44rem) {
  .stubs { padding: 0; }
  .standing { display: none; }
}
