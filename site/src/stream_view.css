.stream {
  position: absolute;
  inset: 0;
  mask-image: linear-gradient(to left, transparent, #000 14%);
  animation: appear 1.4s ease-out;
}

canvas {
  position: absolute;
  width: 100%;
  height: 100%;
  object-fit: cover;
  object-position: 15% 25%;
}

@keyframes appear {
  from { opacity: 0 }
}

@media (max-aspect-ratio: 1/1), (max-width: 600px) {
  .stream { mask-image: linear-gradient(transparent, #000 7% 90%, transparent) }
}
