<svg xmlns="http://www.w3.org/2000/svg" viewBox="0 0 32 32">
  <rect width="32" height="32" rx="6" fill="#b07f4f"/>
  <g transform="rotate(-20 16 16)">
    <rect x="3" y="9" width="26" height="14" rx="3" fill="#17394f"/>
    <path d="M7 13h8.5v9H7zM16.5 13H25v9h-8.5z" fill="#5fa3cd"/>
  </g>
</svg>
