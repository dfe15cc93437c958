<svg xmlns="http://www.w3.org/2000/svg" viewBox="0 0 32 32">
  <rect x="1" y="1" width="14" height="14" rx="3" fill="#2f5aa8"/>
  <rect x="17" y="1" width="14" height="14" rx="3" fill="#f0c452"/>
  <rect x="1" y="17" width="14" height="14" rx="3" fill="#5fae78"/>
  <rect x="17" y="17" width="14" height="14" rx="3" fill="#c53123"/>
</svg>
