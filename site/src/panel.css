.heading {
  display: grid;
  gap: 0.2rem;
  color: var(--on-grass);
}

.heading p {
  margin: 0;
  color: inherit;
}

hgroup p {
  font-size: 0.75rem;
  font-weight: 700;
  letter-spacing: 0.08em;
  text-transform: uppercase;
}

h2 {
  margin: 0;
  color: #222c0d;
  font-size: 1.9rem;
  line-height: 1.1;
}

.total {
  display: grid;
}

.total.over {
  color: #7d0c0c;
}

.lineup {
  width: 100%;
  height: 3rem;
}

.sums {
  margin: 0;
  color: #222c0d;
  font-size: 0.8125rem;
  line-height: 1rem;
}

.sums b {
  padding-inline: 0.35rem;
  border-radius: 1rem;
  background: var(--seeker);
  color: white;
  font-size: 0.75rem;
}

.seekers {
  display: grid;
  gap: 2px;
  padding: 0.3rem;
  border-radius: 16px;
  background: var(--paper);
  box-shadow: var(--lift);
}

.seeker {
  display: grid;
  grid-template-columns: 5.6rem 1fr auto;
  align-items: center;
  min-height: 2.1rem;
  padding: 0 0.5rem 0 0.7rem;
  border-radius: 12px;
  text-align: start;
  white-space: nowrap;
}

.name {
  display: flex;
  align-items: center;
  gap: 0.45rem;
  color: var(--seeker);
  font-weight: 700;
}

.seeker[aria-pressed="true"] {
  background: color-mix(in srgb, var(--seeker) 9%, white);
  box-shadow: inset 0 0 0 2px var(--seeker);
}

.now {
  padding: 0.05rem 0.55rem;
  border-radius: 1rem;
  color: #6b6152;
  font-size: 0.8rem;
}

.now.met {
  background: var(--met);
  color: white;
}

.now.over {
  border-radius: 4px;
  background: var(--over);
  color: white;
}

@media (width < 48rem), (height < 46rem) {
  .heading {
    grid-template-columns: 1fr auto;
    align-items: end;
    font-size: 0.72rem;
    line-height: 1.25;
  }

  hgroup p {
    font-size: 0.65rem;
  }

  h2 {
    font-size: 1.1rem;
  }

  .sums {
    font-size: 0.75rem;
    text-align: center;
    text-wrap: balance;
  }

  .lineup {
    width: 9.5rem;
    height: 1.3rem;
  }
}

@media (48rem <= width < 60rem) and (height >= 60rem) {
  .heading {
    grid-template-columns: 1fr auto;
  }

  .lineup {
    width: 21rem;
    height: 2rem;
  }
}

/* Where height is scarce, the seekers stand side by side. */
@media (width < 60rem), (height < 58rem) {
  .seekers {
    grid-auto-flow: column;
    grid-auto-columns: minmax(0, 1fr);
    gap: 0;
  }

  .seeker {
    grid-template-columns: none;
    justify-items: center;
    gap: 0;
    padding: 0.2rem 0;
    font-size: 0.8rem;
    line-height: 1.3;
  }

  .name :global(svg) {
    display: none;
  }

  .now {
    padding-inline: 0.25rem;
    font-size: 0.68rem;
  }
}
