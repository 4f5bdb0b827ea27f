.walks { display: grid; gap: 6px }
h2 { margin: 0; font-family: var(--font-heading); font-size: 1.25rem; line-height: 1.1 }
p { margin: 0; font-size: 0.8rem }
[role="alert"], [role="status"] { color: #b8321f; font-weight: 700 }

.walks > button { display: grid; padding: 7px 12px; border-radius: 10px; background: #d5ecf4; font-size: 0.9rem; text-align: start }
.walks > button:hover { background: #bfe2ee }
.walks > .unfinished { background: #ffeaa0 }
.walks > .unfinished:hover { background: #ffe07a }
.walks > button { justify-content: start; gap: 0; line-height: 1.3 }
small { font-size: 0.78rem; font-weight: 400 }

form { display: flex; flex-direction: row; gap: 6px; margin: 0 }
input { flex: 1; width: 0 }
