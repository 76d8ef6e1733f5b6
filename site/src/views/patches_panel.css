.spots {
  display: grid;
  grid-template-columns: repeat(3, minmax(0, 1fr));
  gap: 0.375rem;
}

.readability {
  display: flex;
  justify-content: space-between;
  margin: 0;
  font-variant-numeric: tabular-nums;
}

.poor {
  color: var(--sun);
}
