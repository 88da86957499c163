.keypad {
  display: grid;
  grid-auto-columns: minmax(0, 1fr);
  grid-auto-rows: 3.75rem;
  grid-template-rows: 3rem;
  grid-template-areas:
    "cancel  menu    correct erase"
    "digit-7 digit-8 digit-9 park"
    "digit-4 digit-5 digit-6 park"
    "digit-1 digit-2 digit-3 enter"
    "digit-0 digit-0 point   enter";
  gap: 0.3rem;
  padding: 0.5rem;
  border-radius: 0.8rem;
  background: #141d1b;
  box-shadow: 0 1px #ffffff1f, inset 0 2px 6px #000a;
}

.pad-key {
  --cap: #e9e5d8;
  position: relative;
  display: flex;
  flex-direction: column;
  gap: 0;
  align-items: start;
  justify-content: space-between;
  min-height: 0;
  padding: 0.3rem 0.35rem 0.5rem;
  border-radius: 0.4rem;
  color: #20241f;
  background: var(--cap);
  box-shadow: inset 0 -0.22rem #0003, inset 0 1px #fff5;
  font: 700 0.8rem/1 var(--font-form);
  text-align: left;
  white-space: normal;
  touch-action: manipulation;
}

.pad-key b { font-size: 1.3rem; font-weight: 700; }
.pad-key small { position: absolute; top: 0.5rem; right: 0.35rem; color: var(--yellow); font: inherit; }
.pad-key:nth-child(-n + 6) { --cap: #475854; color: #f4f2ea; }
.clean { --cap: #c6e3c4; }
.dirty { --cap: #f4c1b8; }
.offered { --cap: var(--yellow); }

/* The flash on the key that was just pressed. */
i { position: absolute; inset: 0; border-radius: inherit; background: #7f87ff; opacity: 0; animation: flash 0.3s; pointer-events: none; }

@keyframes flash { from { opacity: 0.8; } }
