.sharing {
  display: grid;
  gap: 0.6rem;
  scroll-margin-block: 0.75rem;
}

h3 {
  font-size: 1.15rem;
}

.copying {
  display: flex;
  align-items: center;
  gap: 0.75rem;
}

.copying button {
  flex: none;
  min-height: 3rem;
}

.copying p {
  margin: 0;
  font-weight: 600;
  line-height: 1.25;
}

textarea {
  width: 100%;
  min-height: 0;
  word-break: break-all;
  resize: none;
}
