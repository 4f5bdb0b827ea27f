.progress { display: flex; align-items: center; gap: 0 10px; margin: 0 12px 0 4px; white-space: nowrap }
strong { font-family: var(--font-heading); font-size: 1.1rem }

.feathers, .feathers span { display: flex }
.feathers { color: #d8d0bb; font-size: 19px }
.kept { color: #8a5f00 }
.kept :global(svg) { fill: var(--duckling) }

@media (max-width: 640px) {
  .progress { flex-direction: column; margin: 0 8px 0 0; line-height: 1.2 }
  strong { font-size: 0.85rem }
  .feathers { font-size: 15px }
}
