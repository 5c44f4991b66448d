.loom {
  display: grid;
  place-items: center;
  overflow: clip;
}

#frame {
  width: 100%;
  touch-action: none;
  user-select: none;
  text-rendering: geometricPrecision;
}

@media (width >= 56rem) {
  .loom { container-type: size }
  #frame { width: min(100cqw, 100cqh * var(--aspect)) }
}
