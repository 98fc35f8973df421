<svg xmlns="http://www.w3.org/2000/svg" viewBox="0 0 32 32" stroke="#33282a" stroke-width="1.5" stroke-linejoin="round">
  <path fill="#8fd0c9" d="M2 30V2h4v4h3V2h4v4h3V2h4v28Z"/>
  <path fill="#ffd04a" d="M11 27V17q0-5 6-5h3v15Z"/>
  <path fill="#8fd0c9" d="m19 27 9-12 3 2-9 12Z"/>
  <path d="m20 8 8 7"/>
</svg>
