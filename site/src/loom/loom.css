.loom {
  container-type: inline-size;
  display: grid;
  grid-template-columns: 100%;
  align-items: center;
  overflow: clip;
}

/* A finger on the frame can't scroll the page, so the frame is never as tall as the screen. */
#frame {
  --widest: 100cqw;
  --tallest: calc(100svh - 4rem);
  width: min(var(--widest), var(--tallest) * var(--aspect));
  max-width: none;
  margin-inline: auto;
  touch-action: none;
  user-select: none;
  text-rendering: geometricPrecision;
}

@media (width >= 56rem) {
  .loom { container-type: size }
  #frame { --widest: min(100cqw, 100cqh * var(--aspect)) }
}

/* A phone shows the picture and just one side of it, so that the pegs are larger. */
@media (width < 36rem) {
  #frame {
    --widest: calc(100cqw / (1 - var(--side-share)));
    /* A tall motif leaves room for the heading above it, and for a line of buttons below. */
    --tallest: min(100svh - 4rem, max(82vw, 100svh - 24.25rem));
    transition: translate 0.45s ease-in-out;
  }

  #frame.at-right { translate: min(0px, 100cqw - 100%) }
  #frame.still { transition: none }
}
