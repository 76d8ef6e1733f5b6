/* The chart's columns are the sliders', so each depth is drawn under its place on the slider. */
.sharpness {
  display: grid;
  grid-template-columns: var(--setting-columns);
  align-items: center;
  gap: 0.5rem;
  color: var(--muted-foreground);
}

svg {
  width: calc(100% - 1rem);
  height: 2.25rem;
  margin-inline: 0.5rem;
  overflow: visible;
  border-bottom: 1px solid #fff2;
}

rect {
  fill: #4fd0dc88;
}

rect.best {
  fill: var(--sun);
}

.peak {
  color: var(--sun);
  text-align: end;
}

.unknown {
  display: grid;
  place-items: center;
  height: 2.25rem;
}

button {
  margin-top: 0.375rem;
}
