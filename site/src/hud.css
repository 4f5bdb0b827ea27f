.top-bar {
  position: absolute;
  inset: 10px 12px auto;
  display: grid;
  grid-template-columns: 1fr auto 1fr;
  gap: 8px;
  pointer-events: none;
}

.pill {
  display: flex;
  align-items: center;
  gap: 4px;
  height: 44px;
  margin: 0;
  padding: 0 16px;
  border-radius: 22px;
  background: var(--paper);
  box-shadow: var(--lifted);
  white-space: nowrap;
  pointer-events: auto;
}

.road { justify-self: start; gap: 0; padding: 0 4px }
.road button { border-radius: 50% }
.road h1 { margin: 0 14px 0 4px; font-size: 1.1rem }

.brood span { display: flex; font-size: 22px; color: #ddd5c0; --beak: #ddd5c0; transition: color 0.2s }
.brood .across { color: #f5c21b; --beak: #f08a24 }

.score { justify-self: end; gap: 18px }
.score div { display: flex; align-items: baseline; gap: 6px }
.score dt { font-size: 0.8rem; color: var(--muted-foreground) }
.score dd { margin: 0; font-weight: 700; font-variant-numeric: tabular-nums }

.dock {
  position: absolute;
  inset: auto 12px 12px;
  display: flex;
  gap: 12px;
  max-width: 900px;
  height: 96px;
  margin: auto;
  padding: 10px 10px 10px 16px;
  border-radius: 20px;
  background: var(--paper);
  box-shadow: var(--lifted);
}

.briefing {
  display: flex;
  flex: 1;
  flex-direction: column;
  justify-content: space-between;
  gap: 4px;
  min-width: 0;
}

.tip { margin: 0; font-size: 1.05rem; font-weight: 700; line-height: 1.2 }
.tip[data-tip="go"], .tip[data-tip="home"], .tip[data-tip="lead_on"],
.tip[data-tip="on_to_lake"], .tip[data-tip="at_lake"] { color: #17743c }
.tip[data-tip="too_near"], .tip[data-tip="honked_at"] { color: #b8321f }

canvas { width: 100%; height: 48px; min-height: 0; border-radius: 8px }

.flap {
  display: grid;
  place-content: center;
  gap: 6px;
  flex: none;
  width: 120px;
  border-radius: 14px;
  background: var(--duckling);
  box-shadow: inset 0 -4px 0 rgb(0 0 0 / 0.14);
  color: var(--ink);
  font-size: 1.3rem;
  text-align: center;
  touch-action: none;
}

.flap.big { background: var(--big-flap) }
.flap small { font-size: 0.75rem; line-height: 8px }
.flap:active { box-shadow: inset 0 3px 0 rgb(0 0 0 / 0.14) }
.flap.spent { background: #e4ddc9 }

.breath { display: flex; gap: 4px }
.breath > span { width: 20px; height: 8px; overflow: hidden; border-radius: 4px; background: rgb(0 0 0 / 0.14) }
.breath > span > span { display: block; height: 100%; background: rgb(0 0 0 / 0.25) }
.breath > .full { background: var(--ink) }

@media (max-width: 940px) {
  .top-bar { grid-template-columns: auto 1fr }
  .brood { display: none }
}

@media (max-width: 760px) {
  .tip { font-size: 0.85rem }
  .flap.big { width: 92px; font-size: 1rem }
}

@media (max-width: 560px) {
  .road h1 { display: none }
  .score { gap: 14px }
  .score div { flex-direction: column; align-items: center; gap: 0; line-height: 1.15 }
  .score dt { font-size: 0.7rem }
  .flap { width: 92px }
}

/* Two buttons leave no room beside them for the tip, so it goes above. */
@media (max-width: 560px) and (min-height: 481px) {
  .dock { display: grid; grid-template: minmax(33px, auto) 54px / minmax(0, 1fr) auto auto; gap: 4px 8px; height: auto; padding: 8px 10px 10px }
  .briefing { display: contents }
  .tip { grid-column: 1 / 4; align-self: center; padding-left: 4px }
  canvas { align-self: center; height: 36px }
  .flap { gap: 2px }
  .flap.big { width: 84px; gap: 4px }
}

/* A walk's road and feathers have to fit beside the score. */
@media (max-width: 400px) {
  .top-bar { inset-inline: 6px; gap: 4px }
  .road button { width: 30px; min-width: 0; padding: 0 }
  .score { gap: 8px; padding: 0 10px }
}

@media (max-width: 350px) {
  .score { gap: 5px; padding: 0 8px }
  .score dt { font-size: 0.6rem }
}

/* In a low window the road needs the room, so the dock keeps only its words and its buttons. */
@media (max-height: 480px) {
  .dock { bottom: 6px; align-items: end; height: auto; padding: 0; background: none; box-shadow: none; pointer-events: none }
  .tip { align-self: start; padding: 6px 14px; border-radius: 16px; background: var(--paper); font-size: 0.85rem }
  canvas { display: none }
  .flap { width: 96px; height: 64px; pointer-events: auto }
  .flap.big { width: 96px; font-size: 1rem }
}
