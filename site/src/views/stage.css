.stage {
  container-type: size;
  display: grid;
  place-items: center;
}

.pool {
  position: relative;
  width: min(100cqw, 100cqh * var(--ratio));
  aspect-ratio: var(--ratio);
}

.water {
  position: absolute;
  inset: 0;
}

canvas {
  position: absolute;
  width: 100%;
  height: 100%;
  border-radius: 12px;
  background: #17667c;
  box-shadow: 0 12px 48px #0007;
  cursor: crosshair;
}

.on-patches canvas {
  cursor: default;
}

.marker {
  position: absolute;
  display: grid;
  place-content: center;
  width: 30px;
  height: 30px;
  min-height: 0;
  padding: 0;
  translate: -50% -50%;
  border: 1.5px solid #fffc;
  border-radius: 50%;
  background: #06222ea8;
  color: white;
  font-weight: 600;
  cursor: grab;
  touch-action: none;
  user-select: none;
}

.marker.chosen {
  background: var(--sun);
  color: #2a1e00;
  box-shadow: 0 0 0 5px #06222e55;
}

.marker.off {
  border-style: dashed;
  opacity: 0.65;
}

.heading {
  position: absolute;
  inset: -13px;
  background: white;
  clip-path: polygon(50% 0, 62% 16%, 38% 16%);
}

.notice {
  position: absolute;
  inset: auto 1rem 1rem;
  width: fit-content;
  margin: 0 auto;
  padding: 0.35rem 1rem;
  border-radius: 1rem;
  background: #04161ecc;
  font-size: 0.875rem;
  text-align: center;
  pointer-events: none;
}

.pool.filling {
  position: fixed;
  inset: 0;
  z-index: 10;
  visibility: visible;
  width: 100%;
  height: 100%;
}

.filling canvas {
  border-radius: 0;
  object-fit: cover;
}

.leave {
  position: absolute;
  width: 100%;
  height: 100%;
  outline: none;
  background: none;
  animation: 3s forwards fade-away;
}

@keyframes fade-away {
  70% {
    opacity: 1;
  }

  to {
    opacity: 0;
    cursor: none;
  }
}

@media (width < 56rem) {
  .stage {
    position: sticky;
    top: 0.5rem;
    z-index: 2;
    background: var(--background);
    box-shadow: 0 0 0 0.5rem var(--background);
    height: min(42svh, (100vw - 2rem) / var(--ratio));
  }
}
