.balance {
  display: flex;
  flex-wrap: wrap;
  gap: 0 1rem;
  justify-content: space-between;
  margin: 0;
  padding-top: 0.3rem;
  border-top: 3px double var(--print);
}

.balance div { display: flex; gap: 0.6rem; align-items: baseline; }
.balance dt { font-size: 0.85rem; }
.balance dd { margin: 0; font-size: 1.15rem; }
