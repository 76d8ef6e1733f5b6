.setting {
  display: grid;
  grid-template-columns: var(--setting-columns);
  align-items: center;
  gap: 0.5rem;
  min-height: 1.75rem;
  font-weight: 400;
}

.setting > * {
  grid-area: auto;
}

input {
  width: 100%;
  min-width: 0;
  min-height: 0;
  height: 1.5rem;
}

.shown {
  color: var(--muted-foreground);
  font-variant-numeric: tabular-nums;
  text-align: end;
  white-space: nowrap;
}

.setting .segmented {
  grid-column: span 2;
  display: flex;
  width: 100%;
}

.segmented button {
  flex: 1;
  padding-inline: 0;
}

.segmented [aria-pressed="true"] {
  background: #2c5a6c;
}
