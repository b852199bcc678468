@import "stet/look";

@palette { color: #2f7d43; gray: warm }

:root {
  --radius: 12px;
  --font-sans: ui-rounded, system-ui, sans-serif;
  --font-heading: "Iowan Old Style", "Palatino Linotype", Palatino, Georgia, serif;
  --grass: #b9cd74;
  --on-grass: #38461a;
  --paper: #fffaf0;
  --ink: #33291f;
  --met: #2f7d43;
  --over: #a31515;
  --horizon-height: clamp(13rem, 29dvh, 17rem);
  --lift: 0 8px 24px -8px rgb(50 70 10 / 0.45);
}

body,
.page {
  min-height: 100dvh;
  background: var(--grass);
  color: var(--ink);
}

/* The title and the menu float in the horizon's sky. */
.masthead {
  position: absolute;
  z-index: 1;
  inset: 0 0 auto;
  display: flex;
  align-items: center;
  gap: 0.5rem;
  max-width: 72rem;
  margin: auto;
  padding: 0.9rem 1.25rem;
}

.masthead h1 {
  flex: 1;
  margin: 0;
  color: #16324a;
  font-size: 1.7rem;
}

.masthead button {
  border: 0;
  border-radius: 2rem;
  background: rgb(255 250 240 / 0.8);
}

.masthead button:hover {
  background: var(--paper);
}

main {
  display: grid;
  gap: 0.6rem;
  max-width: 34rem;
  margin: auto;
  padding: 0.25rem 0.75rem 1rem;
}

@media (width < 60rem) {
  :root {
    --horizon-height: 13rem;
  }

  .masthead {
    align-items: start;
    gap: 0.3rem;
    padding: 0.4rem 0.75rem;
  }

  .masthead h1 {
    font-size: 1.05rem;
    line-height: 1;
  }
}

/* On a phone, the advice comes straight after the plain, and the tools stay under the thumb. */
@media (width < 48rem) {
  /* Whatever takes the focus is scrolled clear of the tools. */
  html {
    scroll-padding-bottom: 4rem;
  }

  main {
    padding-bottom: 0;
  }

  main > .seekers {
    order: 1;
  }

  main > .toolbar {
    position: sticky;
    bottom: 0;
    order: 2;
    margin-inline: -0.75rem;
    padding: 0.4rem 0.75rem;
    background: var(--grass);
  }

  main:has(.won) > .toolbar {
    position: static;
  }
}

/* Beside the panel, the plain is as large as the window's height allows. */
@media (width >= 48rem) {
  main {
    --plain-size: clamp(22rem, 100dvh - var(--horizon-height) - 3.5rem, 44rem);
    grid-template-columns: minmax(0, calc(var(--plain-size) + 4.25rem)) 21rem;
    grid-template-rows: repeat(3, auto) 1fr;
    align-items: start;
    justify-content: center;
    column-gap: 2rem;
    max-width: none;
    padding-bottom: 0.5rem;
  }

  main > .board {
    grid-area: 1 / 1 / -1;
  }
}

dialog {
  background: var(--paper);
  color: var(--ink);
}

dialog > header {
  display: flex;
  align-items: start;
  justify-content: space-between;
}

h2,
h3 {
  font-family: var(--font-heading);
}

dialog h2 {
  font-size: 1.5rem;
}

/* A clue's number. Being over is shown by its shape as well as its color. */
.count {
  display: grid;
  place-items: center;
  width: 2.15rem;
  height: 2.15rem;
  border-radius: 50%;
  background: var(--paper);
  font-size: 1.15rem;
  font-weight: 700;
  transition: background 0.2s, color 0.2s;
}

.count.met {
  background: var(--met);
  color: white;
}

.count.over {
  border-radius: 4px;
  background: var(--over);
  color: white;
}
