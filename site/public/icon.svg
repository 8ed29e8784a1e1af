<svg xmlns="http://www.w3.org/2000/svg" viewBox="-54 -54 108 108">
  <path d="M -31.6 -38.7 A 52 52 0 0 0 31.6 -38.7 A 50 50 0 1 1 -31.6 -38.7 Z" fill="#dfc493" stroke="#4b3521" stroke-width="5" stroke-linejoin="round" transform="rotate(45)"/>
  <circle r="13" fill="#4d3726"/>
</svg>
