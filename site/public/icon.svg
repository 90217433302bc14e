<svg xmlns="http://www.w3.org/2000/svg" viewBox="0 0 32 32">
  <rect width="32" height="32" rx="7" fill="#101a3a"/>
  <path fill="none" stroke="#f3dfae" stroke-width="1.4" stroke-linejoin="round" d="M16 2v28M4 9l24 14M4 23L28 9M16 5l9.5 5.5v11L16 27l-9.5-5.5v-11zM16 10.5l4.8 2.7v5.6L16 21.5l-4.8-2.7v-5.6z"/>
</svg>
