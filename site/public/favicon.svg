<svg xmlns="http://www.w3.org/2000/svg" viewBox="-16 -16 32 32">
  <circle r="15" fill="#22162a" stroke="#eec06a" stroke-width="2"/>
  <path d="M0-13 11.3 6.5H-11.3Z" fill="#0ecbe1"/>
  <path d="M0 13 11.3-6.5H-11.3Z" fill="#fb5bb8"/>
  <path d="M-3.8-6.5H3.8L7.5 0 3.8 6.5H-3.8L-7.5 0Z" fill="#ffb347"/>
</svg>
