<svg xmlns="http://www.w3.org/2000/svg" viewBox="0 0 32 32" fill="none" stroke-linecap="round">
  <path d="M5 6h17a5 5 0 0 1 0 10H10a5 5 0 0 0 0 10h17" stroke="#5c1130" stroke-width="8"/>
  <path d="M5 6h17a5 5 0 0 1 0 10H10a5 5 0 0 0 0 10h17" stroke="#f0708a" stroke-width="4"/>
</svg>
