.backing { fill: #a3957a }

/* A change of length slides the bands along every later row. */
use { transition: translate 0.45s cubic-bezier(0.3, 0.7, 0.3, 1) }

.loose .spread { scale: 1 0.26; transition: scale 0.3s }
.loose.next .spread, .loose.covered .spread { scale: 1 0.5 }

.wound .spread { animation: cross 0.4s ease-out }

@keyframes cross {
  from { clip-path: polygon(0 -2px, 0 -2px, 0 2px, 0 2px) view-box }
  to { clip-path: polygon(0 -2px, var(--width) -2px, var(--width) 2px, 0 2px) view-box }
}
