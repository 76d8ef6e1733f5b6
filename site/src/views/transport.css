.transport {
  display: flex;
  flex-wrap: wrap;
  align-items: center;
  justify-content: center;
  gap: 0.5rem 0.75rem;
  font-variant-numeric: tabular-nums;
}

input {
  flex: 1 1 9rem;
  width: auto;
}

.clock {
  min-width: 4.75rem;
  color: var(--muted-foreground);
  text-align: end;
}

.meter {
  position: relative;
  margin-inline-start: 0.75rem;
}

/* This button lies under the figures, so that a press anywhere on the meter reaches it. */
.explain {
  position: absolute;
  inset: 0;
  justify-content: end;
  height: auto;
  padding: 0 0.25rem;
}

dl {
  position: relative;
  z-index: 1;
  pointer-events: none;
  display: grid;
  grid-template-columns: repeat(3, 4rem);
  gap: 0;
  margin: 0 1.5rem 0 0;
  line-height: 1.25;
  text-align: center;
}

dt {
  color: var(--muted-foreground);
  font-size: 0.7rem;
}

dd {
  margin: 0;
}
