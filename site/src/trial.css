/* Each button has its own place, so that none moves when another comes. */
.trial-buttons {
  display: grid;
  grid-template-columns: var(--trial-columns, 3fr 3fr 4fr);
  gap: 0.35rem;
  border-radius: 12px;
}

button {
  height: var(--trial-button-height, 2.25rem);
  min-height: 0;
  padding: 0;
  border: 0;
  border-radius: 12px;
  background: var(--paper);
  color: var(--trial);
  font-weight: 600;
  line-height: 1.15;
  white-space: normal;
}

.urged {
  background: var(--trial);
  color: white;
}

@media (width < 48rem), (height < 32rem) {
  button {
    font-size: 0.75rem;
  }
}
