ul { display: grid; gap: 0.4rem; margin: 0; padding: 0 }
li { display: grid; grid-template-columns: 1fr 1.2fr 1fr 0.85fr auto; align-items: center; gap: 0.3rem }
select { width: 100%; min-width: 0; font-weight: 600 }
.drum { color: var(--lane) }
.effect { color: var(--wire) }

/* There's room here for the words or the arrows, but not for both. */
@media (max-width: 30rem) {
  select { padding-inline: 0; background-image: none; text-align: center }
}
