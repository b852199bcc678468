.toolbar {
  display: flex;
  gap: 0.35rem;
}

button {
  height: 2.5rem;
  border: 0;
  border-radius: 12px;
}

.icon {
  width: 2.5rem;
  background: var(--paper);
}

.tools {
  display: flex;
  flex: 1;
  border-radius: 12px;
  background: rgb(255 250 240 / 0.5);
}

.tools button {
  display: flex;
  flex: 1;
  align-items: center;
  justify-content: center;
  gap: 0.25rem;
  font-weight: 600;
}

.tools [aria-pressed="true"] {
  background: var(--on-grass);
  color: white;
}
