.studio { width: 44rem }
h2 { font-size: 1.5rem; outline: none }

.bench { display: grid; gap: 1.25rem; margin-top: 1rem }

form { display: flex; flex-direction: column }
footer { margin-top: auto }

@media (width >= 40rem) {
  .bench { grid-template-columns: 3fr 2fr }
}

.vats { display: grid; grid-template-columns: repeat(5, 1fr) }
.vats button { display: grid; justify-content: center; justify-items: center; gap: 0.4rem; font-size: 0.8rem }
.vats span { width: 2.2rem; height: 2.2rem; border: 1px solid #8886; border-radius: 50% }
.vats [aria-pressed=true] span { outline: 2px solid var(--foreground); outline-offset: 2px }
