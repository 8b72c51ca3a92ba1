<defs>
  <radialGradient id="sun-faded" cx=".42" cy=".4" r=".8">
    <stop offset="0" stop-color="#f5ecd3"/><stop offset=".65" stop-color="#eee0bd"/><stop offset="1" stop-color="#d9c393"/>
  </radialGradient>
  <g id="sprig" stroke="#5f7355" stroke-width=".8" fill="#9db58a">
    <path d="M-21 0Q-14-11-6-2Q-13 3-21 0M21 0Q14 11 6 2Q13-3 21 0"/>
    <g fill="#dc9a9f" stroke="#a45d5e">
      <circle cx="-4" r="3.6"/><circle cx="4" r="3.6"/><circle cy="-4" r="3.6"/><circle cy="4" r="3.6"/>
    </g>
    <circle r="2.2" fill="#fbf5e4" stroke="#a45d5e"/>
  </g>
  <clipPath id="panel"><rect x="52" y="92" width="736" height="1056"/></clipPath>
</defs>
<rect width="840" height="1200" rx="10" fill="url(#sun-faded)"/>
<path d="M0 10Q0 0 10 0H830Q840 0 840 10V30L812 48H28L0 30Z" fill="#b89f6c" opacity=".3"/>
<path d="M0 30L28 48H812L840 30" fill="none" stroke="#8a744e" opacity=".5" stroke-dasharray="5 4"/>
<circle cx="420" cy="24" r="9" fill="#8d7a58"/>
<g font-size="11" letter-spacing="2.5" fill="#7a654b" text-anchor="middle">
  <text x="220" y="29">GRANDMOTHER’S OWN SELECTION</text><text x="620" y="29">PACKED FOR ONE AFTERNOON</text>
</g>
<g fill="none" stroke="#5f7355">
  <rect x="20" y="60" width="800" height="1120" rx="5" stroke-width="3"/>
  <rect x="52" y="92" width="736" height="1056" stroke-width="1.2"/>
</g>
<g text-anchor="middle" font-size="60" font-weight="bold" letter-spacing="9">
  <text x="427" y="156" fill="#9db58a">KUEH LAPIS</text>
  <text x="424" y="153" fill="#c9737c" stroke="#7d4744" stroke-width="1.2">KUEH LAPIS</text>
</g>
<text x="420" y="183" text-anchor="middle" font-size="20" font-style="italic" letter-spacing="1">An Afternoon in Nine Stripes</text>
<g text-anchor="middle" font-size="10" letter-spacing="1.5">
  <g fill="none" stroke="#a45d5e">
    <circle cx="112" cy="143" r="37"/><circle cx="112" cy="143" r="33" stroke-dasharray="1 3"/>
    <circle cx="728" cy="143" r="37"/><circle cx="728" cy="143" r="33" stroke-dasharray="1 3"/>
  </g>
  <text x="113" y="132">VARIETY</text><text x="113" y="158" font-size="25" fill="#a45d5e">No.9</text>
  <text x="729" y="140">HARDY</text><text x="729" y="154" font-size="8" letter-spacing=".6">PERENNIAL</text>
</g>
<g stroke="#7d4744" stroke-width="1.2">
  <path d="M240 1098H172L190 1117L172 1136H262V1120ZM600 1098H668L650 1117L668 1136H578V1120Z" fill="#b56a70"/>
  <path d="M226 1086Q420 1072 614 1086V1126Q420 1112 226 1126Z" fill="#cf858b"/>
</g>
<text x="420" y="1108" text-anchor="middle" font-size="29" font-style="italic" letter-spacing="2" fill="#fdf6e3">sow thinly, wait</text>
