.gallery {
  display: grid;
  grid-template-columns: repeat(6, minmax(0, min(10rem, 15vh)));
  justify-content: center;
  gap: 0.75rem;
}

button {
  display: grid;
  grid-template-columns: 100%;
  gap: 0.25rem;
  padding: 0;
  background: none;
  color: var(--muted-foreground);
  font-size: 0.8rem;
  text-align: center;
}

canvas {
  width: 100%;
  height: auto;
  border-radius: 8px;
  background: var(--muted);
  opacity: 0.9;
}

button:hover,
button[aria-pressed="true"] {
  color: var(--foreground);
}

button:hover canvas {
  opacity: 1;
}

[aria-pressed="true"] canvas {
  box-shadow: 0 0 0 2px var(--sun);
  opacity: 1;
}

@media (width < 56rem) {
  .gallery {
    grid-template-columns: repeat(6, minmax(5.5rem, 1fr));
    justify-content: start;
    overflow-x: auto;
    padding: 2px;
  }
}
