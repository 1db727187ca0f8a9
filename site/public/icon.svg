<svg xmlns="http://www.w3.org/2000/svg" viewBox="0 0 32 32">
  <rect width="32" height="32" rx="7" fill="#46101f"/>
  <path d="M14 4h4v7c3 1.5 4 3.5 4 6v11H10V17c0-2.5 1-4.5 4-6z" fill="#e6c46e"/>
  <rect x="12" y="18" width="8" height="6" fill="#f8f1e4"/>
</svg>
