<svg xmlns="http://www.w3.org/2000/svg" viewBox="0 0 32 32">
  <rect width="32" height="32" rx="7" fill="#2c6e3f"/>
  <rect y="10" width="32" height="12" fill="#f6c744"/>
  <path d="M6 22v-7M11 22v-4M16 22v-7M21 22v-4M26 22v-7" stroke="#33290a" stroke-width="1.5"/>
</svg>
