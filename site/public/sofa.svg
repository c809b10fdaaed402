<svg xmlns="http://www.w3.org/2000/svg" viewBox="-32 -32 64 64">
  <path d="M-30 32L0-8l30 40z" fill="#7d869e"/>
  <path d="M-24-10v-12q0-6 7-6h34q7 0 7 6v12z" fill="#d4564a"/>
  <path d="M-30-3v-13a4 4 0 0 1 8 0v4h44v-4a4 4 0 0 1 8 0v13z" fill="#a02f2a"/>
</svg>
