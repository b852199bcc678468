.board {
  display: grid;
  grid-template-columns: var(--names-width, 1.5rem) minmax(0, 1fr) var(--counts-width, 2.75rem);
  user-select: none;
  -webkit-user-select: none;
}

.field {
  position: relative;
  display: grid;
  grid-template: repeat(var(--width), 1fr) / repeat(var(--width), 1fr);
  aspect-ratio: 1;
  box-shadow: 0 0 0 3px rgb(255 255 255 / 0.45), var(--lift);
}

.ground {
  position: absolute;
  width: 100%;
  height: 100%;
}

.spot {
  position: relative;
  min-width: 0;
  min-height: 0;
  padding: 0;
  border-radius: 14px;
  background: none;
  cursor: pointer;
  outline-offset: -3px;
  touch-action: manipulation;
  -webkit-tap-highlight-color: transparent;
}

/* The corners are only round for the focus ring's sake, and take presses too. */
.spot::before {
  content: "";
  position: absolute;
  inset: 0;
}

.row-names,
.row-counts,
.column-names {
  display: grid;
  grid-auto-rows: 1fr;
  place-items: center;
}

.row-names,
.column-names {
  color: var(--on-grass);
  font-size: 0.8rem;
  font-weight: 600;
}

.column-names {
  grid-column: 2;
  grid-auto-flow: column;
  grid-auto-columns: 1fr;
  padding-top: 0.3rem;
}

/* A row's letter and count are level with its spots, which are low in their squares. */
.row-names > *,
.row-counts > * {
  display: grid;
  place-items: center;
  height: 100%;
  translate: 0 22%;
}

/* On a small plain a count is taller than its row, which it mustn't stretch. */
.row-counts {
  contain: size;
  grid-auto-rows: minmax(0, 1fr);
  justify-items: end;
}
