<svg xmlns="http://www.w3.org/2000/svg" viewBox="-26 -26 52 52">
  <circle r="26" fill="#0b4650"/>
  <g fill="#9fe3cf" transform="rotate(-40)">
    <path d="M9-5C12-14 4-21-6-21C-1-17 1-12 1-7ZM9 5C12 14 4 21-6 21C-1 17 1 12 1 7Z"/>
    <path d="M-9-6C-13-11-18-10-20-7L-13-3ZM-9 6C-13 11-18 10-20 7L-13 3Z"/>
    <ellipse cx="16" rx="5.5" ry="4"/>
    <path d="M12 0C12-13-8-13-17 0C-8 13 12 13 12 0Z"/>
  </g>
</svg>
