.stage {
  container-type: size;
  display: grid;
  place-items: center;
}

.pool {
  position: relative;
  width: min(100cqw, 100cqh * var(--ratio));
  aspect-ratio: var(--ratio);
}

canvas {
  position: absolute;
  width: 100%;
  height: 100%;
  border-radius: 12px;
  background: #17667c;
  box-shadow: 0 12px 48px #0007;
}

.notice {
  position: absolute;
  inset: auto 1rem 1rem;
  width: fit-content;
  margin: 0 auto;
  padding: 0.35rem 1rem;
  border-radius: 1rem;
  background: #04161ecc;
  font-size: 0.875rem;
  text-align: center;
  pointer-events: none;
}

@media (width < 56rem) {
  .stage {
    height: min(60svh, (100vw - 2rem) / var(--ratio));
  }
}
