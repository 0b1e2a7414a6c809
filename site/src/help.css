.help { width: min(52rem, 100vw - 1.5rem); max-width: none }
header { display: flex; align-items: center; justify-content: space-between }
h2 { margin: 0 }
h3 { margin: 1rem 0 0.25rem; color: var(--brass); font-size: 1rem }
p { margin: 0; font-size: 0.9rem }
p + p { margin-top: 0.4rem }

.topics { display: flex; flex-wrap: wrap; gap: 0 2.5rem }
.topics > :first-child { flex: 3 1 20rem }
.topics > :last-child { flex: 2 1 14rem }

.marks dd { display: flex; align-items: center; gap: 0.2rem; color: var(--wire); font-weight: 700 }
