<svg xmlns="http://www.w3.org/2000/svg" viewBox="0 0 32 32">
  <rect width="32" height="32" rx="7" fill="#1f93b0"/>
  <path d="M0 11q7 3 12-1 3-4 1-10m-1 10q3 7 10 8 5-4 10-3m-10 3q-4 6-2 14M8 12q2 8-1 12l-7 1m7-1q7 0 13 3" fill="none" stroke="#eaffff" stroke-width="2"/>
</svg>
