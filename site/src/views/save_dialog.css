fieldset {
  margin: 0;
  padding: 0;
  border: 0;
}

.summary {
  min-height: 3lh;
  color: var(--muted-foreground);
}

.time-left {
  min-height: 1lh;
}

progress {
  flex: 1;
  align-self: center;
  width: auto;
  margin-inline-end: 0.5rem;
}
