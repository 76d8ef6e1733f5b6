fieldset {
  margin: 0;
  padding: 0;
  border: 0;
}

.summary {
  min-height: 3lh;
  color: var(--muted-foreground);
}
