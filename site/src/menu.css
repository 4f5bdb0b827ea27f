.menu {
  position: absolute;
  top: 50%;
  left: clamp(12px, 3vw, 64px);
  display: grid;
  gap: 14px;
  width: min(400px, 100% - 24px);
  max-height: calc(100% - 24px);
  padding: 20px 24px 0;
  overflow-y: auto;
  border-radius: 24px;
  background: var(--paper);
  box-shadow: var(--lifted);
  translate: 0 -50%;
}

h1 { margin: 0; font-size: 2.5rem; line-height: 0.98 }
p { margin: 0 }
header p { font-size: 0.85rem; font-weight: 700 }
.parade { display: flex; gap: 3px; margin: 8px 0 6px; color: #f5c21b; font-size: 22px }

.how { display: grid; gap: 8px; margin: 0; padding: 0; font-size: 0.85rem; line-height: 1.3; list-style: none }
.how li { display: flex; align-items: center; gap: 12px; margin: 0 }
.how small { display: block; color: var(--muted-foreground) }

.sign { display: grid; flex: none; place-items: center; width: 34px; height: 34px; border-radius: 50%; font-size: 18px }
.eye { background: var(--duckling) }
.gap { background: #7fe0a4 }
.horn { background: #ffb3a3 }

.roads { display: grid; gap: 2px }

.roads button {
  display: flex;
  align-items: center;
  gap: 8px;
  height: 33px;
  padding: 0 12px;
  border-radius: 10px;
  font-size: 0.9rem;
  text-align: start;
}

.roads button:hover { background: #f3ecd9 }
.roads button[aria-pressed="true"] { background: #ffeaa0 }
.roads time { font-size: 0.8rem; font-variant-numeric: tabular-nums }
.roads small { flex: 1; color: var(--muted-foreground) }

/* Start stays in reach when the card has to scroll. */
.menu footer {
  position: sticky;
  bottom: 0;
  display: grid;
  gap: 8px;
  padding: 4px 0 20px;
  background: var(--paper);
}

.advice { min-height: 2.6em; font-size: 0.85rem; line-height: 1.3 }
.menu footer button { height: 44px; font-size: 1.1rem; font-weight: 700 }

@media (max-width: 560px) {
  .menu { top: auto; bottom: 12px; padding-inline: 18px; translate: none }
  h1 { font-size: 2rem }
}

@media (max-height: 480px) and (min-width: 561px) {
  .menu { grid-template-columns: 1fr 1fr; gap: 6px 20px; width: min(780px, 100% - 48px); padding-top: 14px }
  h1 { font-size: 1.5rem }
  .roads { grid-area: 1 / 2 / 3 }
  .menu footer { grid-column: 1 / 3; padding-bottom: 12px }
  .parade, .advice { display: none }
}
