<svg xmlns="http://www.w3.org/2000/svg" viewBox="0 0 32 32" fill="none" stroke-width="3" stroke-linejoin="round">
  <rect width="32" height="32" rx="7" fill="#223565"/>
  <path d="M23 2L8 16l15 14" stroke="#fff6e3"/>
  <path d="M9 2l15 14L9 30" stroke="#f6bcc4"/>
</svg>
