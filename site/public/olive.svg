<svg xmlns="http://www.w3.org/2000/svg" viewBox="0 0 32 32">
  <path d="M17 9C18 3 25 1 31 3c-2 6-9 8-14 6z" fill="#4f7a3a"/>
  <ellipse cx="13" cy="19" rx="9" ry="12" transform="rotate(25 13 19)" fill="#8a9a2b"/>
  <ellipse cx="11" cy="14" rx="2" ry="4" transform="rotate(35 11 14)" fill="#fff" opacity=".5"/>
</svg>
