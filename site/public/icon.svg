<svg xmlns="http://www.w3.org/2000/svg" viewBox="0 0 20 20">
  <circle cx="10" cy="10" r="9" fill="#f2bd3c" stroke="#a86f12" stroke-width="2"/>
  <path d="M6 6.5h8m-4 0V15" stroke="#7a5229" stroke-width="2.5"/>
</svg>
