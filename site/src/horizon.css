/* A sight line is named in a strip of its own under the picture, where no other label can be. */
figure {
  position: relative;
  margin: 0;
  padding-bottom: 1rem;
}

.vista {
  display: block;
  width: 100%;
  height: var(--horizon-height);
}

/* This is always under its track, and never off the edge. */
.sight-line {
  position: absolute;
  bottom: 0;
  left: var(--along);
  translate: calc(-1 * var(--along));
  margin: 0;
  padding-inline: 0.5rem;
  border-radius: 4px;
  background: var(--paper);
  font-size: 0.75rem;
  font-weight: 700;
  line-height: 1rem;
  white-space: nowrap;
}

figcaption {
  position: absolute;
  top: 0.9rem;
  left: 50%;
  translate: -50%;
  margin: 0;
  padding: 0.3rem 0.9rem 0.3rem 0.3rem;
  border-radius: 2rem;
  background: var(--paper);
  color: var(--ink);
  font-size: 0.95rem;
  white-space: nowrap;
  pointer-events: none;
}

b {
  display: inline-block;
  margin-right: 0.25rem;
  padding: 0.1rem 0.7rem;
  border-radius: 2rem;
  background: var(--seeker);
  color: white;
}

/* Here the caption tucks under the title, which leaves the rest of the sky for the labels. */
@media (width < 60rem) {
  figcaption {
    top: 1.6rem;
    left: 0.75rem;
    translate: none;
    padding: 0.1rem 0.5rem 0.1rem 0.1rem;
    font-size: min(0.75rem, 3.2vw);
    line-height: 1.3;
  }

  b {
    margin-right: 0;
    padding: 0.05rem 0.45rem;
  }
}
