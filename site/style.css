@import "stet/look";

@palette { color: #ffcf5a }

:root, .dark {
  --font-heading: "Iowan Old Style", Georgia, "DejaVu Serif", serif;
  --background: #141020;
  --foreground: #f3eefc;
  --card: #1c172c;
  --popover: #241e38;
  --muted: #241e38;
  --muted-foreground: #b0a7c7;
  --accent: #322a4b;
  --border: #322a4b;
  --brass: #ffcf5a;
  --spark: #dff6ff;
}

/* Each drum and each kind of wire keeps its color wherever it's drawn. */
.kick { --lane: #ff7a66 }
.snare { --lane: #f5b04c }
.hat { --lane: #5fd6ae }
.tom { --lane: #6fb1ff }
.bell { --lane: #d394ff }
.charges { --wire: #c9f56b }
.drains { --wire: #ff8fbd }
