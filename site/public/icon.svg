<svg xmlns="http://www.w3.org/2000/svg" viewBox="0 0 32 32">
  <rect width="32" height="32" rx="9" fill="#f6cf82"/>
  <path d="M18 19h-5v-6h12v12H7V7h18" fill="none" stroke="#c81d4e" stroke-width="3" stroke-linecap="round" stroke-linejoin="round"/>
</svg>
