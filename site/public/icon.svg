<svg xmlns="http://www.w3.org/2000/svg" viewBox="0 0 32 32">
  <path d="M0 12L32 0V32L0 28Z" fill="#4d4168"/>
  <g fill="#ff7d8c"><circle cx="8" cy="16" r="2.5"/><path d="M8 17L12 26H4Z"/></g>
  <g fill="#5cc8ff"><circle cx="22" cy="11" r="4.5"/><path d="M22 12L29 29H15Z"/></g>
</svg>
