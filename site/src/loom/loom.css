.loom {
  display: grid;
  place-items: center;
  overflow: clip;
}

#frame {
  width: 100%;
  user-select: none;
  text-rendering: geometricPrecision;
}
