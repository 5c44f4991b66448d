@import "stet/look";

@palette { color: #26407c; gray: warm }

:root {
  --font-heading: "Iowan Old Style", "Palatino Linotype", Palatino, Georgia, "Liberation Serif", serif;
  --background: light-dark(#f6f0e2, #171822);
  --card: light-dark(#fdfaf2, #21232f);
  --walnut: #33231b;
  --ecru: #efe4cb;
  --tray-height: 4.6rem;
  --gold: #f2c35b;
  --chalk: #a9d6ff;
}

h2 { font-family: var(--font-heading) }
.page > .alert { margin-bottom: 1rem }

.page {
  max-width: 78rem;
  margin-inline: auto;
  padding: 1.25rem clamp(0.5rem, 3vw, 2rem) 3rem;
  outline: none;
}

.masthead {
  display: flex;
  flex-wrap: wrap;
  align-items: center;
  justify-content: space-between;
  gap: 0.5rem 1rem;
  margin-bottom: 1rem;
}

.masthead h1 { font-size: clamp(1.6rem, 4vw, 2.1rem) }

/* A phone keeps these buttons to one line, which leaves room for the ones under the frame. */
@media (width < 36rem) {
  .page { padding-top: 0.75rem }
  .masthead .row { gap: 0.25rem }
  .masthead .row button { gap: 0.3rem; padding-inline: 0.35rem; font-size: 0.875rem }
}

main { display: grid; grid-template-columns: minmax(0, 1fr); gap: 1rem }

@media (width >= 56rem) {
  main { grid-template-columns: minmax(0, 1fr) 17.5rem; min-height: clamp(30rem, 100dvh - 10rem, 48rem) }
}

.stage {
  display: grid;
  grid-template-columns: minmax(0, 1fr);
  grid-template-rows: auto 1fr auto;
  border: clamp(4px, 1vw, 10px) solid;
  border-color: #a87848 #8f6139 #7a5130;
  border-radius: 14px;
  background:
    repeating-linear-gradient(91deg, #0000 0 9px, #0000000d 10px, #0000 12px 31px, #ffffff06 33px, #0000 37px),
    radial-gradient(ellipse at 50% 30%, #4a3326, var(--walnut) 75%);
  box-shadow: inset 0 2px 14px #0008, 0 10px 24px -12px #0008;
}

.caption {
  display: grid;
  place-items: center;
  align-content: center;
  min-height: 3.6rem;
  margin: 0;
  padding: 0.4rem 0.75rem;
  background: #0003;
  color: var(--ecru);
  font: clamp(0.98rem, 2.2vw, 1.2rem)/1.25 var(--font-heading);
  text-align: center;
  text-wrap: balance;
}

.afterward {
  display: flex;
  flex-wrap: wrap;
  align-items: center;
  justify-content: center;
  gap: 0.5rem;
  min-height: var(--tray-height);
  padding: 0.5rem;
  background: #0004;
}

.afterward > * { padding: 0.6rem 1.1rem; background: var(--ecru); color: var(--walnut); outline-color: white }
.afterward > :hover { filter: brightness(1.08) }
.afterward > .onward { background: var(--gold); font-weight: 700 }

@media (prefers-reduced-motion: reduce) {
  * { animation: none !important; transition: none !important }
}
