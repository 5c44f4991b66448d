.loom {
  display: grid;
  place-items: center;
  overflow: clip;
}

#frame {
  width: 100%;
  touch-action: none;
  user-select: none;
  text-rendering: geometricPrecision;
}

@media (width >= 56rem) {
  .loom { container-type: size }
  #frame { width: min(100cqw, 100cqh * var(--aspect)) }
}

/* A phone shows the picture and just the side that's being wound, so that the pegs are larger. */
@media (width < 36rem) {
  .loom { grid-template-columns: 100%; justify-items: start }

  #frame {
    width: calc(100% / (1 - var(--side-share)));
    max-width: none;
    transition: translate 0.45s ease-in-out;
  }

  #frame.at-right { translate: calc(-100% * var(--side-share)) }
}
