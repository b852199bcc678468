figure {
  position: relative;
  margin: 0;
}

.vista {
  display: block;
  width: 100%;
  height: var(--horizon-height);
}

figcaption {
  position: absolute;
  top: 0.9rem;
  left: 50%;
  translate: -50%;
  margin: 0;
  padding: 0.3rem 0.9rem 0.3rem 0.3rem;
  border-radius: 2rem;
  background: var(--paper);
  color: var(--ink);
  font-size: 0.95rem;
  white-space: nowrap;
  pointer-events: none;
}

b {
  display: inline-block;
  margin-right: 0.25rem;
  padding: 0.1rem 0.7rem;
  border-radius: 2rem;
  background: var(--seeker);
  color: white;
}

/* The title and the menu fill the top of the sky here, so the caption goes under them. */
@media (width < 60rem) {
  figcaption {
    top: 3.1rem;
    padding-block: 0.2rem;
    font-size: 0.8rem;
  }
}
