<svg xmlns="http://www.w3.org/2000/svg" viewBox="0 0 32 32">
  <path d="M16 1l13 7.5v15L16 31 3 23.5v-15z" fill="#33261a" stroke="#e9a820" stroke-width="2" stroke-linejoin="round"/>
  <circle cx="11.5" cy="13" r="3.6" fill="#e02b2b"/>
  <circle cx="20.5" cy="13" r="3.6" fill="#fff"/>
  <circle cx="16" cy="21" r="3.6" fill="#45dcf0"/>
</svg>
