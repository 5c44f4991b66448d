.skein { min-height: var(--tray-height); margin: 0; padding: 0.5rem 1rem 0.3rem; background: #0004 }
figcaption { display: flex; justify-content: space-between; margin: 0 0 0.3rem; color: #d3c1a0; font-size: 0.78rem }
svg { display: block; width: 100%; height: 2rem; mask: linear-gradient(90deg, #000 85%, #0000) }
g { transition: translate 0.5s ease-out }
text { fill: #d3c1a0; font-size: 1.4px; text-anchor: middle; text-rendering: geometricPrecision }
