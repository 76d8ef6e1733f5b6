.outline {
  position: absolute;
  outline: 1.5px dashed #fffc;
  box-shadow: 0 0 0 1.5px #06222e88;
}

.outline.chosen {
  z-index: 1;
  outline: 1.5px solid var(--sun);
}

/* However small the patch, there's room for a finger between its handles. */
button {
  position: absolute;
  inset: min(0px, 50% - 16px);
  display: grid;
  place-content: center;
  width: auto;
  min-height: 0;
  padding: 0;
  border-radius: 0;
  background: none;
  cursor: move;
  touch-action: none;
  user-select: none;
}

.tag {
  width: 18px;
  border-radius: 50%;
  background: #06222ea8;
  color: white;
  font-size: 12px;
  font-weight: 600;
  line-height: 18px;
  text-align: center;
}

/* A handle's dot is on the border, and the part that takes a press lies mostly outside. */
.handle {
  --x: 0;
  --y: 0;
  position: absolute;
  left: calc(50% + var(--x) * (50% + 6px));
  top: calc(50% + var(--y) * (50% + 6px));
  width: 24px;
  height: 24px;
  translate: -50% -50%;
}

.handle::after {
  content: "";
  position: absolute;
  inset: 7px;
  translate: calc(var(--x) * -6px) calc(var(--y) * -6px);
  border: 1px solid #06222e;
  border-radius: 50%;
  background: var(--sun);
}

.across-first { --x: -1 }
.across-last { --x: 1 }
.down-first { --y: -1 }
.down-last { --y: 1 }

.north, .south { cursor: ns-resize }
.west, .east { cursor: ew-resize }
.northwest, .southeast { cursor: nwse-resize }
.northeast, .southwest { cursor: nesw-resize }
