@import "stet/look";

@palette { color: #ffcf5a }

/* The page is always dark, since sparks show best at night. */
html, body { background: #141020 }

/* In a tall window, a scroll bar that came and went would move every button sideways. */
html { scrollbar-gutter: stable }

.dark {
  --font-heading: "Iowan Old Style", Georgia, "DejaVu Serif", serif;
  --background: #141020;
  --foreground: #f3eefc;
  --card: #1c172c;
  --secondary: #322a4b;
  --popover: #241e38;
  --muted: #241e38;
  --muted-foreground: #b0a7c7;
  --accent: #322a4b;
  --border: #322a4b;
  --brass: #ffcf5a;
  --spark: #dff6ff;
  --overflow: #fff1dc;
  --ground: #5fe6f5;
}

/* Each drum and each way that charge comes or goes keeps its color wherever it's drawn. */
.kick { --lane: #ff7a66 }
.snare { --lane: #f5b04c }
.hat { --lane: #5fd6ae }
.tom { --lane: #6fb1ff }
.bell { --lane: #d394ff }
.charges { --wire: #c9f56b }
.drains { --wire: #ff8fbd }
.overflow { --wire: var(--overflow) }
.grounding { --wire: var(--ground) }

.card { display: grid; grid-template-columns: minmax(0, 1fr); align-content: start; gap: 0.75rem; padding: 0.9rem 1rem 1rem; border-radius: 14px }
.card > header { display: flex; flex-wrap: wrap; align-items: center; justify-content: space-between; gap: 0.5rem 1rem; margin: 0 }
.card hgroup { flex: 1 1 11rem }
.card h2 { margin: 0; font-size: 1.15rem }
.card p { margin: 0.15rem 0 0; color: var(--muted-foreground); font-size: 0.85rem }
