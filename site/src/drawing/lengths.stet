// A key to the three lengths that a step between pegs can have.
pub view Lengths(width: Int) {
  <svg
    width={width}
    viewBox="-1.4 -1.8 6.8 6.2"
    role="img"
    aria-label="A step uses 4 across, 3 up or down, and 5 on the slant"
  >
    <path d="M0 0H4V3z"/>
    for (x, y) in [(0, 0), (4, 0), (4, 3)] key (x, y) { <circle cx={x} cy={y} r="0.45"/> }
    <text x="2" y="-0.5">"4"</text>
    <text x="4.7" y="1.85">"3"</text>
    <text x="1.4" y="2.5">"5"</text>
  </svg>
}
