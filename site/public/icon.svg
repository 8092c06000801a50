<svg xmlns="http://www.w3.org/2000/svg" viewBox="0 0 32 32">
  <rect width="32" height="32" rx="7" fill="#1c4a3c"/>
  <path d="M6 18h5v8H6z" fill="#f2c46b"/>
  <path d="M13.5 7h5v19h-5z" fill="#fffaf0"/>
  <path d="M21 14h5v12h-5z" fill="#f09a8c"/>
</svg>
