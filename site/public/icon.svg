<svg xmlns="http://www.w3.org/2000/svg" viewBox="0 0 32 32">
  <rect width="32" height="32" rx="6" fill="#3b3a7c"/>
  <path d="M0 14h32v12a6 6 0 0 1-6 6H6a6 6 0 0 1-6-6z" fill="#9e6140"/>
  <path d="M14 14h4c0 5 7 3 7 12H7c0-9 7-7 7-12z" fill="#ffc857"/>
  <path d="M7 26h18v6H7z" fill="#35b0c4"/>
  <path d="M16 12V3m0 9c0-5-3-7-6-6m6 6c0-5 3-7 6-6" fill="none" stroke="#fff" stroke-width="2" stroke-linecap="round"/>
</svg>
