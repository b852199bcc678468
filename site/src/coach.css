.coach {
  display: grid;
  justify-items: start;
  gap: 0.6rem;
  padding: 0.8rem 1rem;
  border-radius: 16px;
  background: var(--paper);
  box-shadow: var(--lift);
  line-height: 1.45;
}

.coach.hinting {
  box-shadow: 0 0 0 3px #f2b01e, var(--lift);
}

p,
h3 {
  margin: 0;
}

h3 {
  color: var(--met);
  font-size: 1.4rem;
}

/* On a phone the button keeps to the top corner, and the words flow round a gap of its size. */
@media (width < 48rem), (height < 32rem) {
  .coach {
    --button-width: 5.5rem;
    position: relative;
    display: flow-root;
    min-height: 3.25rem;
    padding: 0.5rem 0.7rem;
    font-size: 0.8125rem;
    line-height: 1.125rem;
  }

  .coach:is(.hinting, .won) {
    --button-width: 9.5rem;
  }

  .coach::before {
    content: "";
    float: right;
    width: var(--button-width);
    height: 2.25rem;
  }

  .coach > :global(button) {
    position: absolute;
    top: 0.35rem;
    right: 0.35rem;
    width: var(--button-width);
    height: 2.35rem;
    min-height: 0;
    padding-inline: 0;
    font-size: inherit;
  }

  h3 {
    font-size: 1.1rem;
    line-height: inherit;
  }
}
