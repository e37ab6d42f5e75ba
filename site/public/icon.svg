<svg xmlns="http://www.w3.org/2000/svg" viewBox="-36 -62 72 72">
  <rect x="-36" y="-62" width="72" height="72" rx="16" fill="#231c46"/>
  <ellipse cy="-11" rx="29" ry="7" fill="#f6c964"/>
  <path d="M-16-13Q-9-42 6-47Q17-47 22-37Q13-40 10-36L16-13Z" fill="#f6c964"/>
</svg>
