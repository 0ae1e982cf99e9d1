<svg xmlns="http://www.w3.org/2000/svg" viewBox="-46 -46 92 92">
  <path fill="#d0342c" d="M-22-22a22 22 0 0 1 44 0c0 10 10 16 10 37q0 22-15 27h-34q-15-5-15-27c0-21 10-27 10-37Z"/>
  <circle fill="#ffe9d2" cy="-22" r="15"/>
  <circle fill="#fffaf0" cy="18" r="19"/>
  <circle fill="#2b69c4" cy="18" r="9"/>
</svg>
