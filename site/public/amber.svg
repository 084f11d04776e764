<svg xmlns="http://www.w3.org/2000/svg" viewBox="0 0 64 64">
  <radialGradient id="resin" cx=".42" cy=".42" r=".68">
    <stop offset="0" stop-color="#ffdf7e"/>
    <stop offset=".55" stop-color="#f3a521"/>
    <stop offset="1" stop-color="#a94e06"/>
  </radialGradient>
  <path fill="url(#resin)" d="M30 3c13-2 26 8 30 23s-3 31-20 35S6 55 3 39 15 5 30 3z"/>
  <g transform="rotate(18 32 33)" stroke="#46220a" stroke-width="1.1" stroke-linecap="round" stroke-linejoin="round" fill="none">
    <path d="M30 27l-6-4-2-6M34 27l6-4 2-6M30 32l-6 9-1 9M34 32l6 9 1 9M31 20l-3-7M33 20l3-7"/>
    <path fill="#fff3cf" fill-opacity=".55" stroke-width=".7" d="M30 28c-8-3-19 0-19 5s12 3 19-3zM34 28c8-3 19 0 19 5s-12 3-19-3zM29 29l-15 4M35 29l15 4"/>
    <g fill="#46220a" stroke="none">
      <circle cx="32" cy="22" r="2.8"/>
      <ellipse cx="32" cy="29" rx="3.3" ry="4.6"/>
      <ellipse cx="32" cy="40" rx="3" ry="7.5"/>
    </g>
  </g>
  <path d="M12 24c3-7 8-12 15-15" fill="none" stroke="#fff" stroke-opacity=".65" stroke-width="2.4" stroke-linecap="round"/>
  <circle cx="49" cy="47" r="1.6" fill="#ffeab0" fill-opacity=".7"/>
</svg>
