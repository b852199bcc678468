.coach {
  display: grid;
  justify-items: start;
  gap: 0.6rem;
  padding: 0.8rem 1rem;
  border-radius: 16px;
  background: var(--paper);
  box-shadow: var(--lift);
  line-height: 1.45;
}

.coach.hinting {
  box-shadow: 0 0 0 3px #f2b01e, var(--lift);
}

p,
h3 {
  margin: 0;
}

h3 {
  color: var(--met);
  font-size: 1.4rem;
}
