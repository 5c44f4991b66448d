#verdict { outline: none }

.cloth { --weaving: 2.6s; position: relative; min-height: min(62vw, 20rem); margin: 0.75rem; overflow: clip }

.cloth svg {
  position: absolute;
  width: 100%;
  height: 100%;
  filter: drop-shadow(0 5px 6px #0009);
  animation: weave var(--weaving) linear;
}

/* The reed moves along the cloth as it grows, and the shuttle flies to and fro in front of it. */
.reed {
  position: absolute;
  inset-block: 0;
  width: 8px;
  border-radius: 4px;
  background: #b98d5c;
  visibility: hidden;
  animation: beat var(--weaving) linear;
}

.shuttle {
  position: absolute;
  left: 12px;
  width: 14px;
  height: 18%;
  border-radius: 50%;
  background: radial-gradient(closest-side, var(--ecru) 50%, #c9975a 55%);
  animation: fly calc(var(--weaving) / 8) ease-in-out 8 alternate;
}

@keyframes weave { from { clip-path: inset(0 100% 0 0) } to { clip-path: inset(0) } }
@keyframes beat { from { left: 0; visibility: visible } to { left: 100%; visibility: visible } }
@keyframes fly { from { top: 0 } to { top: 82% } }
