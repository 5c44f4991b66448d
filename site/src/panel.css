.panel {
  display: flex;
  flex-direction: column;
  gap: 1rem;
  padding: 1.1rem;
  border: 1px solid var(--border);
  border-radius: 14px;
  background: var(--card);
}

.summary { display: grid; gap: 0.8rem }
.name { display: flex; flex-wrap: wrap; align-items: baseline; justify-content: space-between; gap: 0.25rem 0.5rem }
h2 { font-size: 1.5rem; overflow-wrap: anywhere }

.motif { display: grid; align-items: center; padding: 0.9rem; border-radius: 8px; background: var(--ecru) }
.motif :global(svg) { width: 100%; max-height: 9rem }

dl { display: flex; gap: 0.25rem 1.75rem; flex-wrap: wrap; margin: 0 }
dl div { display: block }
dt { color: var(--muted-foreground); font-size: 0.8rem }
dd { margin: 0; font: 700 1.6rem/1.2 var(--font-heading) }

.tools { display: grid; grid-template-columns: auto auto; gap: 0.5rem }
.tools button { gap: 0.3rem; padding-inline: 0.3rem; white-space: normal }
.tools [aria-pressed="true"] { background: var(--chalk); color: var(--walnut) }

.key { display: flex; align-items: center; gap: 0.75rem; color: var(--muted-foreground); font-size: 0.82rem }
.switches { display: flex; flex-wrap: wrap; gap: 0.5rem 1.5rem }
.extras { display: grid; gap: 0.6rem; margin-top: auto }

/* The buttons come first when the card is under the frame, so that they stay close to it. */
@media (width >= 56rem) {
  .summary { order: -1 }
}

@media (width < 56rem) {
  .summary { grid-template-columns: 1fr minmax(0, 7.5rem) }
  .motif { grid-row: span 2; padding: 0.5rem }
}

/* A phone shows the first line of buttons with the frame, so that has Undo as well as the chalk's. */
@media (22rem <= width < 36rem) {
  .panel { padding: 0.6rem }
  .tools { grid-template-columns: auto auto auto; gap: 0.4rem }
}
