<svg xmlns="http://www.w3.org/2000/svg" viewBox="0 0 24 24">
  <path d="M19 6.5 24 8.3 19 10Z" fill="#f08a24"/>
  <path d="M1 11c3 2 6 2.5 10 1.5h7c3 3 2 9.5-7 9.5C4 22 1 17 1 11Z" fill="#f5c21b"/>
  <circle cx="14.5" cy="7.5" r="5.5" fill="#f5c21b"/>
  <circle cx="16.2" cy="6.5" r="1" fill="#26303a"/>
</svg>
