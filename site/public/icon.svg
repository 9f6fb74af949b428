<svg xmlns="http://www.w3.org/2000/svg" viewBox="0 0 32 32">
  <rect x="2" y="2" width="13" height="10" rx="3" fill="#a8a29a"/>
  <rect x="2" y="14" width="13" height="16" rx="3" fill="#d98a1c"/>
  <rect x="17" y="2" width="13" height="17" rx="3" fill="#3f72d8"/>
  <rect x="18" y="22" width="11" height="7" rx="2.5" fill="none" stroke="#2f9461" stroke-width="2"/>
</svg>
