<svg xmlns="http://www.w3.org/2000/svg" viewBox="0 0 32 32">
  <path d="M16 1C20 8 27 13 27 20a11 11 0 0 1-22 0C5 13 12 8 16 1Z" fill="#8df03c"/>
  <circle cx="12" cy="19" r="2.5" fill="#fbffe9"/>
</svg>
