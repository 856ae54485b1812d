<svg xmlns="http://www.w3.org/2000/svg" viewBox="-14 -14 28 28" fill="#f7a256">
  <rect x="-14" y="-14" width="28" height="28" rx="6" fill="#271a29"/>
  <path d="M 0 -1 C 5 -1 9 6 6 9 C 4 11 2 9 0 9 S -4 11 -6 9 C -9 6 -5 -1 0 -1 Z"/>
  <ellipse cx="-8.5" cy="-1.5" rx="2.6" ry="3.4"/>
  <ellipse cx="-3.4" cy="-7" rx="2.6" ry="3.4"/>
  <ellipse cx="3.4" cy="-7" rx="2.6" ry="3.4"/>
  <ellipse cx="8.5" cy="-1.5" rx="2.6" ry="3.4"/>
</svg>
