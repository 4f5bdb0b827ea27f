.menu {
  position: absolute;
  inset-block: 12px;
  left: clamp(12px, 3vw, 64px);
  display: grid;
  gap: 14px;
  width: min(400px, 100% - 24px);
  height: fit-content;
  max-height: calc(100% - 24px);
  margin-block: auto;
  padding: 20px 24px 0;
  overflow-y: auto;
  scroll-padding-bottom: 120px;
  border-radius: 24px;
  background: var(--paper);
  box-shadow: var(--lifted);
}

h1 { margin: 0; font-size: 2.5rem; line-height: 0.98 }
p { margin: 0 }
header p { font-size: 0.85rem; font-weight: 700 }
.parade { display: flex; gap: 3px; margin: 8px 0 6px; color: #f5c21b; font-size: 22px }

.how { display: grid; gap: 8px; margin: 0; padding: 0; font-size: 0.85rem; line-height: 1.3; list-style: none }
.how li { display: flex; align-items: center; gap: 12px; margin: 0 }
.how small { display: block; color: var(--muted-foreground) }

.sign { display: grid; flex: none; place-items: center; width: 34px; height: 34px; border-radius: 50%; font-size: 18px }
.eye { background: var(--duckling) }
.big { background: var(--big-flap) }
.gap { background: #7fe0a4 }
.horn { background: #ffb3a3 }

.roads { display: grid; gap: 2px }

.roads button {
  display: flex;
  align-items: center;
  gap: 8px;
  height: 33px;
  padding: 0 12px;
  border-radius: 10px;
  font-size: 0.9rem;
  text-align: start;
}

.roads button:hover { background: #f3ecd9 }
.roads button[aria-pressed="true"] { background: #ffeaa0 }
.roads time { font-size: 0.8rem; font-variant-numeric: tabular-nums }
.roads small { flex: 1; color: var(--muted-foreground) }

/* Start stays in reach when the card has to scroll. */
.menu footer {
  position: sticky;
  bottom: 0;
  display: grid;
  gap: 8px;
  padding: 4px 0 20px;
  background: var(--paper);
}

.advice { min-height: 2.6em; font-size: 0.85rem; line-height: 1.3 }
.menu footer button { height: 44px; font-size: 1.1rem; font-weight: 700 }

.long-walk { padding: 10px 0 14px; border-block: 1px solid #e9e0c8 }

/* Where there's room, the long walk has a card of its own. */
@media (min-width: 820px) and (min-height: 481px) {
  .long-walk {
    position: fixed;
    top: 24px;
    right: clamp(12px, 3vw, 64px);
    width: 330px;
    padding: 16px 20px 18px;
    border: 0;
    border-radius: 24px;
    background: var(--paper);
    box-shadow: var(--lifted);
  }
}

@media (max-width: 560px) {
  .menu { margin-bottom: 0; padding-inline: 18px }
  h1 { font-size: 2rem }

  /* The walks and the roads come first, so that there's no need to scroll to choose. */
  .menu .how, .menu footer { order: 1 }
}

@media (max-height: 480px) and (min-width: 561px) {
  .menu { grid-template: auto auto minmax(max-content, 1fr) auto / 1fr 1fr; gap: 6px 20px; width: min(780px, 100% - 48px); padding-top: 14px }
  h1 { font-size: 1.5rem }
  .roads { grid-area: 1 / 2 / 3 }
  .menu .how { grid-area: 2 / 1 / 4; align-content: start }
  .long-walk { grid-area: 3 / 2; padding: 0; border: 0 }
  .menu footer { grid-column: 1 / 3; padding-bottom: 12px }
  .parade, .advice { display: none }

  /* Only one of the two fits above Start, and a walk that's waiting mustn't be missed. */
  .menu:has(:global(.unfinished)) .long-walk { grid-area: 1 / 2 / 3 }
  .menu:has(:global(.unfinished)) .roads { grid-area: 3 / 2 }
}
