@import "stet/look";

@palette { color: #2f7d43; gray: warm }

:root {
  --radius: 12px;
  --font-sans: ui-rounded, system-ui, sans-serif;
  --font-heading: "Iowan Old Style", "Palatino Linotype", Palatino, Georgia, serif;
  --grass: #b9cd74;
  --on-grass: #38461a;
  --paper: #fffaf0;
  --ink: #33291f;
  --met: #2f7d43;
  --over: #a31515;
  --trial: #5a2a82;
  --horizon-height: clamp(13rem, 29dvh, 17rem);
  /* This keeps seven spots 32 pixels apart, with a little to spare. */
  --smallest-plain: 228px;
  --lift: 0 8px 24px -8px rgb(50 70 10 / 0.45);
}

body,
.page {
  min-height: 100dvh;
  background: var(--grass);
  color: var(--ink);
}

/* The title and the menu float in the horizon's sky. */
.masthead {
  position: absolute;
  z-index: 1;
  inset: 0 0 auto;
  display: flex;
  align-items: center;
  gap: 0.5rem;
  max-width: 72rem;
  margin: auto;
  padding: 0.9rem 1.25rem;
}

.masthead h1 {
  flex: 1;
  margin: 0;
  color: #16324a;
  font-size: 1.7rem;
}

.masthead button {
  border: 0;
  border-radius: 2rem;
  background: rgb(255 250 240 / 0.8);
}

.masthead button:hover {
  background: var(--paper);
}

main {
  display: grid;
  gap: 0.6rem;
  max-width: 34rem;
  margin: auto;
  padding: 0.25rem 0.75rem 1rem;
}

@media (width < 60rem) {
  :root {
    --horizon-height: 13rem;
  }

  .masthead {
    align-items: start;
    gap: 0.3rem;
    padding: 0.4rem 0.75rem;
  }

  .masthead h1 {
    font-size: 1.05rem;
    line-height: 1;
  }
}

/* On a phone, the advice comes before the seekers, and the tools stay under the thumb. */
@media (width < 48rem) {
  :root {
    --horizon-height: clamp(9.5rem, 100dvh - 40rem, 13rem);
  }

  /* Whatever takes the focus is scrolled clear of the tools. */
  html {
    scroll-padding-bottom: 4rem;
  }

  /* The plain leaves room for a long hint, so that it needn't move when one comes. */
  main {
    --plain-size: max(var(--smallest-plain), 100dvh - var(--horizon-height) - 23rem);
    grid-template: repeat(6, auto) 1fr / minmax(0, 1fr);
    gap: 0.4rem;
    min-height: calc(100dvh - var(--horizon-height) - 1rem);
    padding-bottom: 0;
  }

  main > .board {
    justify-self: center;
    width: min(100%, var(--plain-size) + 4.25rem);
  }

  main > .seekers {
    order: 1;
  }

  main > .toolbar {
    position: sticky;
    bottom: 0;
    order: 2;
    align-self: end;
    margin-inline: -0.75rem;
    padding: 0.4rem 0.75rem;
    background: var(--grass);
  }

  main:has(.won) > .toolbar {
    position: static;
  }
}

/* A short phone has no height to spare for the trial's buttons, so they stand beside the plain. */
@media (22.5rem <= width < 48rem) and (32rem <= height < 50rem) {
  main {
    --plain-size: max(var(--smallest-plain), 100dvh - var(--horizon-height) - 20rem);
    grid-template: repeat(5, auto) 1fr / minmax(0, 1fr) 3.75rem;
    gap: 0.3rem 0.25rem;
  }

  main > * {
    grid-column: 1 / -1;
  }

  main > .board {
    --names-width: 1.1rem;
    --counts-width: 2.4rem;
    grid-area: 2 / 1;
    width: min(100% + 0.75rem, var(--plain-size) + 3.5rem);
    margin-left: -0.75rem;
  }

  main > .trial-buttons {
    --trial-columns: 1fr;
    --trial-button-height: 2.75rem;
    grid-area: 2 / 2;
    align-self: start;
    margin: 1.5rem -0.4rem 0 0;
  }
}

/* Beside the panel, the plain is as large as the window's height allows. */
@media (width >= 48rem) {
  main {
    --plain-size: clamp(22rem, 100dvh - var(--horizon-height) - 3.5rem, 44rem);
    grid-template-columns: minmax(0, calc(var(--plain-size) + 4.25rem)) 21rem;
    grid-template-rows: repeat(5, auto) 1fr;
    align-items: start;
    justify-content: center;
    column-gap: 2rem;
    max-width: none;
    padding-bottom: 0.5rem;
  }

  main > .board {
    grid-area: 1 / 1 / -1;
  }
}

/* An upright tablet has the plain across the middle, and the rest in two columns under it. */
@media (48rem <= width < 60rem) and (height >= 60rem) {
  main {
    --plain-size: calc(100dvh - var(--horizon-height) - 21.5rem);
    grid-template:
      "heading heading" auto
      "board board" auto
      "sums coach" auto
      "seekers coach" auto
      "toolbar coach" auto
      "trial coach" 1fr
      / 21rem minmax(0, 1fr);
    gap: 0.4rem 0.75rem;
  }

  main > .heading {
    grid-area: heading;
  }

  main > .board {
    grid-area: board;
    justify-self: center;
    width: min(100%, var(--plain-size) + 4.25rem);
  }

  main > .coach {
    grid-area: coach;
  }
}

/* A phone on its side has the puzzle on the left, and the horizon, tools and advice on the right. */
@media (width >= 40rem) and (height < 32rem) {
  .page {
    --horizon-height: 9.5rem;
    --plain-size: clamp(var(--smallest-plain), 100dvh - 8.5rem, 100vw - 26rem);
    position: relative;
    display: grid;
    grid-template:
      "heading horizon horizon" 2.75rem
      "board horizon horizon" calc(var(--horizon-height) - 1.75rem)
      "board toolbar toolbar" auto
      "board sums trial" minmax(2.6rem, auto)
      "board coach coach" 1fr
      "seekers coach coach" auto
      / calc(var(--plain-size) + 4.25rem) minmax(0, 1fr) minmax(14rem, 1fr);
    column-gap: 0.75rem;
    padding: 0 0 0.25rem 0.5rem;
  }

  main {
    --plain-size: inherit;
    display: contents;
  }

  .masthead,
  .horizon {
    grid-area: horizon;
  }

  .masthead .wide-only {
    display: none;
  }

  main > .heading {
    grid-area: heading;
    align-self: center;
  }

  main > .board {
    grid-area: board;
    align-self: start;
  }

  main > .sums {
    grid-area: sums;
    align-self: center;
    margin-bottom: 0.15rem;
  }

  main > .trial-buttons {
    grid-area: trial;
    align-self: start;
    margin-right: 0.5rem;
  }

  main > .seekers {
    grid-area: seekers;
  }

  main > .toolbar {
    position: static;
    grid-area: toolbar;
    margin: 0;
    padding: 0 0.5rem 0.3rem 0;
  }

  main > .coach {
    grid-area: coach;
    align-self: start;
    margin-right: 0.5rem;
  }
}

dialog {
  background: var(--paper);
  color: var(--ink);
}

/* A notice goes over the horizon, clear of the plain. It can cover the list's Close button. */
.toasts {
  --toasts-inset: 3.75rem 0.75rem auto auto;
}

dialog > header {
  display: flex;
  align-items: start;
  justify-content: space-between;
}

h2,
h3 {
  font-family: var(--font-heading);
}

dialog h2 {
  font-size: 1.5rem;
}

/* A clue's number. Being over is shown by its shape as well as its color. */
.count {
  display: grid;
  place-items: center;
  width: 2.15rem;
  height: 2.15rem;
  border-radius: 50%;
  background: var(--paper);
  font-size: 1.15rem;
  font-weight: 700;
  transition: background 0.2s, color 0.2s;
}

.count.met {
  background: var(--met);
  color: white;
}

.count.over {
  border-radius: 4px;
  background: var(--over);
  color: white;
}
