.picker {
  width: 44rem;
}

.levels {
  display: grid;
  grid-template-columns: repeat(auto-fill, minmax(clamp(8.5rem, 45%, 11.5rem), 1fr));
  gap: 0.4rem;
}

.tile {
  display: flex;
  align-items: center;
  justify-content: start;
  gap: 0.6rem;
  padding: 0.45rem 0.6rem;
  border-radius: 12px;
  background: #f1f0d5;
  line-height: 1.25;
  text-align: start;
}

.tile:hover {
  background: #e6ecb4;
}

.tile[aria-current="true"] {
  box-shadow: inset 0 0 0 2px var(--met);
}

.tile b {
  font-size: 0.85rem;
}

.tile small {
  display: block;
  color: #62594b;
}

.seal {
  display: grid;
  flex: none;
  place-items: center;
  width: 1.9rem;
  height: 1.9rem;
  border-radius: 50%;
  background: white;
  font-weight: 700;
}

.solved .seal {
  background: var(--met);
  color: white;
}

.recipes {
  display: grid;
  grid-template-columns: repeat(auto-fit, minmax(min(9.5rem, 45%), 1fr));
  gap: 0.4rem;
}

.recipes > :global(button) {
  min-height: 3rem;
  white-space: nowrap;
}

.recipes > .tile {
  white-space: normal;
}

h3 {
  font-size: 1.15rem;
}
