.help {
  width: 46rem;
}

.spread {
  display: grid;
  gap: 1rem 1.75rem;
  align-items: start;
}

.spread + .spread {
  padding-top: 1rem;
  border-top: 1px solid #e6ddc8;
  font-size: 0.85rem;
}

figure {
  max-width: 15rem;
  margin: 0 auto;
}

.example {
  width: 100%;
  aspect-ratio: 1;
  border-radius: 12px;
}

figcaption {
  font-size: 0.8rem;
}

ul {
  display: grid;
  gap: 0.7em;
  margin: 0;
  padding: 0;
  list-style: none;
  line-height: 1.45;
}

@media (width >= 48rem) {
  .spread {
    grid-template-columns: 15rem 1fr;
  }

  .spread + .spread {
    grid-template-columns: 1fr 1fr;
  }
}
