<svg xmlns="http://www.w3.org/2000/svg" viewBox="0 0 32 32">
  <rect width="32" height="32" rx="7" fill="#1f4a3d"/>
  <path d="M6 10h5v15H6zM20 11l4.5-1 3 14.5-4.5 1z" fill="#f3ead6"/>
  <path d="M13 5h5v17h-5z" fill="#e9b44c"/>
</svg>
