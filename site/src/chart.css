.plot {
  position: relative;
  height: clamp(170px, 100dvh - 440px, 340px);
  margin: 0 0 22px 36px;
  border-radius: 10px;
  background: #18222f;
  font-size: 0.72rem;
}

canvas { display: block; width: 100%; height: 100%; border-radius: inherit }

@media (prefers-reduced-motion: no-preference) {
  canvas { animation: unroll 1.4s ease-out }
}

@keyframes unroll {
  from { clip-path: inset(0 0 100% 0) }
  to { clip-path: inset(0) }
}

.plot > span { position: absolute; white-space: nowrap }
.time, .milestone { color: var(--muted-foreground); font-variant-numeric: tabular-nums }
.time { right: calc(100% + 6px); translate: 0 -50% }
.milestone { top: calc(100% + 3px); translate: -50% }

.way {
  top: 6px;
  padding: 2px 10px;
  border-radius: 10px;
  background: rgb(24 34 47 / 0.85);
  color: #dce8f0;
}

.way.east { right: 6px }
.way.west { left: 6px }

.flap-mark {
  display: grid;
  place-items: center;
  width: 20px;
  height: 20px;
  border: 1.5px solid var(--ink);
  border-radius: 50%;
  background: var(--duckling);
  font-size: 12px;
}

.plot .flap-mark { translate: -50% -50% }

.legend {
  display: flex;
  flex-wrap: wrap;
  justify-content: center;
  gap: 2px 16px;
  margin: 0;
  padding: 0;
  font-size: 0.78rem;
  list-style: none;
}

.legend li { display: flex; align-items: center; gap: 6px; margin: 0 }
.legend i { width: 18px; height: 8px; border-radius: 4px }
.legend .mother { border: 1.5px solid var(--ink); background: #fff6d6 }

@media (max-width: 560px) {
  .plot { height: 230px }
}
