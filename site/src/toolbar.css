.toolbar { display: flex; flex-wrap: wrap; align-items: center; gap: 0.15rem }

.choice { display: grid; padding: 0.2rem 0; text-align: start }
.choice small { color: var(--muted-foreground) }

/* The buttons all share one row of a phone. */
@media (max-width: 52rem) {
  .toolbar { flex-wrap: nowrap; gap: 0 }
}
