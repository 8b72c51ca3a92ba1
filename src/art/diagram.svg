<defs>
  <pattern id="grid" width="1" height="1" patternUnits="userSpaceOnUse">
    <path d="M0 0H1M0 0V1" stroke="#57432f" stroke-width=".2" opacity=".2"/>
  </pattern>
  <pattern id="cool" width="2" height="2" patternUnits="userSpaceOnUse">
    <rect width="2" height="2" fill="#fff" opacity=".4"/>
    <g fill="#6e8fa3"><circle cx=".5" cy=".5" r=".26"/><circle cx="1.5" cy="1.5" r=".26"/></g>
  </pattern>
  <pattern id="hot" width="2" height="2" patternUnits="userSpaceOnUse">
    <rect width="2" height="2" fill="#fbe6b4" opacity=".35"/>
    <g fill="#bd5f2e"><circle cx=".5" cy=".5" r=".27"/><circle cx="1.5" cy="1.5" r=".27"/></g>
  </pattern>
  <path id="drop" d="M0-8Q6 1 4 4Q0 9-4 4Q-6 1 0-8" fill="#8fb4c6" stroke="#4f7386"/>
  <path id="wisp" d="M0 0q-8-9 0-18t0-18t0-18" fill="none" stroke="#9a8f7a" stroke-width="1.6" stroke-linecap="round"/>
  <path id="flame" d="M0 0Q-11-6-4-15Q0-19 0-24Q11-13 8-5Q6 0 0 0" fill="#e0a45e" stroke="#bd5f2e"/>
  <g id="ladle" stroke="#57432f" stroke-width="1.6" stroke-linejoin="round">
    <path d="M-58-22L-140-30q-7 3 0 7L-58-14" fill="#b98f5c"/>
    <path d="M-60-26L4-2Q-12 26-38 15T-60-26" fill="#cbc3ad"/>
  </g>
  <g id="key" font-size="13" font-style="italic">
    <g stroke="#57432f" stroke-width=".25" transform="translate(176 907) scale(4)">
      <path d="M0 0h6v4h-6zM36 0h6v4h-6zM72 0h6v4h-6z" fill="#df8f9b"/>
      <path d="M0 0h6v4h-6z" fill="url(#cool)"/><path d="M36 0h6v4h-6z" fill="url(#hot)"/>
      <path d="M104 0h6v4h-6z" fill="#8fb4c6"/>
    </g>
    <text x="208" y="920">freshly sown</text><text x="352" y="920">warm, thickening</text>
    <text x="496" y="920">established</text><text x="624" y="920">water</text>
  </g>
</defs>
