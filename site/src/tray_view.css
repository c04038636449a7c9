/* The tray is 800 spots across, rim and all, and the sizes here are shares of that. */
.tray {
  position: relative;
  width: 92cqmin;
  aspect-ratio: 1;
  border-radius: 50%;
  background:
    radial-gradient(closest-side, transparent 26.7%, #d9b36a88 26.9% 27.1%, transparent 27.3%),
    radial-gradient(closest-side, #242227, #1b1a1e 86%, #0e0d10 94.6%, transparent 94.9%),
    radial-gradient(closest-side, #0009 95%, transparent 96.2% 98.6%, #0008),
    conic-gradient(from -45deg, #d2ad6a, #7c5c2c 22%, #5a4120 38%, #96743c 50%, #5a4120 62%, #7c5c2c 78%, #d2ad6a);
  box-shadow: 1.5cqmin 2.5cqmin 6cqmin #000a;
  cursor: pointer;
  touch-action: none;
  user-select: none;
}

/* Only the round tray takes a press, so a finger in a corner can still scroll the page. */
canvas { pointer-events: none }

.sand {
  position: absolute;
  inset: 2%;
  width: 96%;
  height: 96%;
}

.overlay {
  position: absolute;
  inset: -7.5%;
  width: 115%;
  max-width: none;
  height: 115%;
}
