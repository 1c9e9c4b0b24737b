.map {
  position: relative;
  aspect-ratio: 3 / 2;
  overflow: hidden;
  border-radius: 10px;
  background: #9dbb82;
  box-shadow: 0 0 0 1px rgb(43 50 38 / 0.35), 0 4px 16px rgb(43 50 38 / 0.18);
}

canvas { position: absolute; inset: 0; width: 100%; height: 100%; touch-action: none; user-select: none }

/* This one is over the tip, and leaves the pointer to the one below. */
#labels { z-index: 1; pointer-events: none }

.can-grab { cursor: pointer }
.dragging { cursor: grabbing }
