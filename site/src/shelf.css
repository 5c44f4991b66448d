.shelf { display: block; margin-top: 1.25rem }
header { display: flex; align-items: baseline; gap: 1rem; margin-bottom: 0.75rem }
header p { color: var(--muted-foreground) }
h2 { font-size: 1.5rem }

ul {
  display: grid;
  grid-template-columns: repeat(auto-fill, minmax(clamp(6.8rem, 20vw, 11rem), 1fr));
  gap: clamp(0.4rem, 1.5vw, 1rem);
  margin: 0;
  padding: 0;
  list-style: none;
}

li { display: grid; margin: 0 }

a {
  display: grid;
  align-content: start;
  padding: 0.5rem;
  border: 1px solid var(--border);
  border-radius: 12px;
  background: var(--card);
  color: inherit;
  text-decoration: none;
  overflow-wrap: anywhere;
  transition: translate 0.15s, box-shadow 0.15s;
}

a:hover { translate: 0 -2px; box-shadow: 0 6px 14px -8px #0008 }
a[aria-current] { border-color: var(--primary-text); box-shadow: 0 0 0 1px var(--primary-text) }
strong { margin-top: 0.4rem; font: 700 1.05rem var(--font-heading) }
small { color: var(--muted-foreground) }

.swatch { position: relative; aspect-ratio: 4 / 3; overflow: clip; border-radius: 6px; background: var(--ecru) }
.swatch > :global(svg) { position: absolute; width: 100%; height: 100% }
.unwoven { padding: 12%; opacity: 0.7 }

/* A woven swatch has the cloth's striped edges and the grain of its weft. */
.woven > svg { padding-block: 7% }

.woven::after {
  --edge: #26407c 4%, #c4861a 0 5.5%, #ad3528 0 9%, #0000 0;
  content: "";
  position: absolute;
  inset: 0;
  background:
    repeating-linear-gradient(90deg, #33231b14 0 1px, #fff8e614 0 3px),
    linear-gradient(var(--edge)),
    linear-gradient(to top, var(--edge));
}
