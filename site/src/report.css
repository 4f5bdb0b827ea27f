.report { width: min(900px, 100% - 16px); max-width: none; max-height: calc(100dvh - 16px); padding: 18px 24px 0 }
.sheet { display: grid; grid-template-columns: minmax(0, 1fr); gap: 12px }
p, h2, h3, dl, dd { margin: 0 }

h2 { font-family: var(--font-heading); font-size: 1.9rem; line-height: 1.1 }
h3 { font-size: 1rem }
p { color: var(--muted-foreground); font-size: 0.85rem }

header { display: flex; flex-wrap: wrap; align-items: center; justify-content: space-between; gap: 8px 24px }

.awards { display: flex; gap: 20px; margin: 0; padding: 0; font-size: 0.78rem; list-style: none }
.awards li { display: grid; justify-items: center; align-content: start; margin: 0; text-align: center }
.awards span { font-size: 30px }

.delays { display: grid; grid-template-columns: repeat(4, 1fr); gap: 8px }
.delays div { display: flex; flex-direction: column-reverse; padding: 6px 12px; border-radius: 12px; background: #f4edda }
.delays dt { font-size: 0.78rem; color: var(--muted-foreground) }
.delays dd { font-size: 1.2rem; font-weight: 700; line-height: 1.2 }

section :global([role="tabpanel"]) { padding: 10px 0 0 }

/* The buttons stay in reach when the report has to scroll. */
footer { position: sticky; bottom: 0; margin: 0; padding: 6px 0 16px; background: var(--paper) }
.way-on { display: flex; flex: 1 0 100%; align-items: center; gap: 4px }
.way-on p { color: var(--ink) }

.result { color: var(--ink); font-size: 1.1rem; font-weight: 700 }
.parade { display: flex; gap: 3px; color: #f5c21b; font-size: 26px }

@media (prefers-reduced-motion: no-preference) {
  .parade span { animation: hop 0.45s ease-out infinite alternate }
}

@keyframes hop {
  to { translate: 0 -8px }
}

@media (max-width: 560px) {
  .report { padding: 14px 14px 0 }
  section :global([role="tablist"]) { gap: 9px }
  section :global([role="tab"]) { padding-inline: 0; font-size: 0.78rem }
  h2 { font-size: 1.6rem }
  .awards { flex: 1; justify-content: space-around; gap: 8px; font-size: 0.72rem }
  .delays { grid-template-columns: 1fr 1fr }
}
