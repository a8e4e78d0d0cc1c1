.dashboard {
  position: absolute;
  inset: auto 0 0;
  display: grid;
  grid-template-columns: 25rem minmax(0, 42rem) auto;
  justify-content: space-between;
  align-items: end;
  gap: 1rem;
  padding: 1rem;
}
