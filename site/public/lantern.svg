<svg xmlns="http://www.w3.org/2000/svg" viewBox="-50 -50 100 100">
  <rect x="-50" y="-50" width="100" height="100" rx="22" fill="#14214f"/>
  <path d="M-21-34H21C39-20 39 20 21 34H-21C-39 20-39-20-21-34z" fill="#ffbe5c"/>
  <ellipse rx="15" ry="23" fill="#fffdf0"/>
</svg>
