@import "stet/look";

@palette { color: #2f7d43; gray: warm }

:root {
  --radius: 12px;
  --font-sans: ui-rounded, system-ui, sans-serif;
  --font-heading: "Iowan Old Style", "Palatino Linotype", Palatino, Georgia, serif;
  --grass: #b9cd74;
  --on-grass: #38461a;
  --paper: #fffaf0;
  --ink: #33291f;
  --met: #2f7d43;
  --over: #a31515;
  --horizon-height: clamp(13rem, 29dvh, 17rem);
  --lift: 0 8px 24px -8px rgb(50 70 10 / 0.45);
}

body,
.page {
  background: var(--grass);
  color: var(--ink);
}

main {
  max-width: 36rem;
  margin: auto;
}

/* A clue's number. Being over is shown by its shape as well as its color. */
.count {
  display: grid;
  place-items: center;
  width: 2.15rem;
  height: 2.15rem;
  border-radius: 50%;
  background: var(--paper);
  font-size: 1.15rem;
  font-weight: 700;
  transition: background 0.2s, color 0.2s;
}

.count.met {
  background: var(--met);
  color: white;
}

.count.over {
  border-radius: 4px;
  background: var(--over);
  color: white;
}
