ul {
  display: grid;
  gap: 0.625rem;
  margin: 0.5rem 0 0;
  padding: 0;
}

.trace {
  display: grid;
  grid-template-columns: 4rem 1fr 5rem;
  align-items: center;
  gap: 0.25rem;
}

polyline {
  fill: none;
  stroke: var(--primary);
  stroke-width: 3.5;
  stroke-linejoin: round;
}

.asked {
  stroke: #fff4;
}

.count {
  color: var(--muted-foreground);
  font-variant-numeric: tabular-nums;
  text-align: end;
}
