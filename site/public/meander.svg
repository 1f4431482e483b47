<svg xmlns="http://www.w3.org/2000/svg" viewBox="0 0 20 20">
  <path d="M0 18H2V2H18V14H10V10H14V6H6V18H20" fill="none" stroke="#9c7f55" stroke-width="1.4"/>
</svg>
