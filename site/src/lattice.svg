<svg xmlns="http://www.w3.org/2000/svg" viewBox="0 0 30 16" preserveAspectRatio="none">
  <path d="M0 .7H30M0 15.3H30M0 1L15 15L30 1" fill="none" stroke="#342824" stroke-width="1.1"/>
</svg>
