.heading {
  display: grid;
  gap: 0.4rem;
  color: var(--on-grass);
}

.heading p {
  margin: 0;
  color: inherit;
}

hgroup p {
  font-size: 0.75rem;
  font-weight: 700;
  letter-spacing: 0.08em;
  text-transform: uppercase;
}

h2 {
  margin: 0;
  color: #222c0d;
  font-size: 1.9rem;
  line-height: 1.1;
}

.total {
  display: grid;
  gap: 0.3rem;
}

.total.over {
  color: #7d0c0c;
}

.pips {
  display: flex;
  gap: 4px;
}

.pips i {
  flex: 0 1 1.6rem;
  height: 0.5rem;
  border-radius: 1rem;
  background: rgb(255 255 255 / 0.55);
  transition: background 0.2s;
}

.pips .filled {
  background: currentColor;
}

.seekers {
  display: grid;
  gap: 2px;
  padding: 0.3rem;
  border-radius: 16px;
  background: var(--paper);
  box-shadow: var(--lift);
}

.seeker {
  display: grid;
  grid-template-columns: 5.6rem 1fr auto;
  align-items: center;
  min-height: 2.1rem;
  padding: 0 0.5rem 0 0.7rem;
  border-radius: 12px;
  text-align: start;
  white-space: nowrap;
}

.name {
  display: flex;
  align-items: center;
  gap: 0.45rem;
  color: var(--seeker);
  font-weight: 700;
}

.seeker[aria-pressed="true"] {
  background: color-mix(in srgb, var(--seeker) 9%, white);
  box-shadow: inset 0 0 0 2px var(--seeker);
}

.now {
  padding: 0.05rem 0.55rem;
  border-radius: 1rem;
  color: #6b6152;
  font-size: 0.8rem;
}

.now.met {
  background: var(--met);
  color: white;
}

.now.over {
  border-radius: 4px;
  background: var(--over);
  color: white;
}

@media (width < 48rem) {
  .heading {
    grid-template-columns: 1fr auto;
    align-items: end;
    font-size: 0.8rem;
  }

  hgroup p {
    font-size: 0.65rem;
  }

  h2 {
    font-size: 1.3rem;
  }

  .pips {
    gap: 2px;
  }

  .pips i {
    flex: 1;
  }
}
