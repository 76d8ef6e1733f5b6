.glazes {
  display: grid;
  grid-template-columns: repeat(4, 1fr);
  gap: 0.25rem;
  margin-bottom: 0.5rem;
}

button {
  display: grid;
  justify-content: center;
  justify-items: center;
  gap: 0.25rem;
  padding: 0.625rem 0 0.375rem;
  border-radius: 10px;
  color: var(--muted-foreground);
}

button[aria-pressed="true"] {
  box-shadow: inset 0 0 0 2px var(--sun);
  color: var(--foreground);
}

svg {
  width: 2.75rem;
  height: 2.75rem;
}
