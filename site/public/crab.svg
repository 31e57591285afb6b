<svg xmlns="http://www.w3.org/2000/svg" viewBox="0 0 48 48">
  <g fill="none" stroke="#d2532c" stroke-width="2.6" stroke-linecap="round" stroke-linejoin="round">
    <path d="M12 29l-7-1-3 4M13 33l-6 2-1 5M17 36l-4 3v4M36 29l7-1 3 4M35 33l6 2 1 5M31 36l4 3v4M15 25l-5-6M33 25l5-6M21 22v-4M27 22v-4"/>
  </g>
  <g fill="#d2532c">
    <ellipse cx="24" cy="29.5" rx="13.5" ry="9"/>
    <path d="M10 5c-8 3-8 15 0 15 6 0 8-6 6-11l-5 5zM38 5c8 3 8 15 0 15-6 0-8-6-6-11l5 5z"/>
    <circle cx="21" cy="17" r="2.2"/>
    <circle cx="27" cy="17" r="2.2"/>
  </g>
</svg>
