<svg xmlns="http://www.w3.org/2000/svg" viewBox="0 0 32 32">
  <rect width="32" height="32" rx="7" fill="#12324d"/>
  <path d="M10 5h12a3 3 0 0 1 3 3v19h-4v-3H11v3H7V8a3 3 0 0 1 3-3z" fill="#ffdf5d"/>
  <path d="M10 9h12v7H10zM10 19h3v2h-3zM19 19h3v2h-3z" fill="#12324d"/>
</svg>
