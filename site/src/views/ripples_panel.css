.ripples {
  display: flex;
  flex-wrap: wrap;
  gap: 0.25rem;
  margin-bottom: 0.375rem;
}

.ripples button {
  width: 1.85rem;
  height: 1.85rem;
  min-height: 0;
  padding: 0;
  border-radius: 50%;
}

.ripples [aria-pressed="true"] {
  background: var(--sun);
  color: #2a1e00;
}

.ripples .off {
  opacity: 0.6;
  text-decoration: line-through;
}

.add {
  margin-inline-start: auto;
}
