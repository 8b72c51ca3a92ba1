<defs>
  <clipPath id="pane"><rect x="592" y="208" width="164" height="98"/></clipPath>
  <g id="kitchen" stroke="#57432f" stroke-width="1.3" stroke-linejoin="round">
    <path d="M76 346H764" stroke="#5f7355" stroke-width="1"/>
    <circle cx="136" cy="262" r="45" fill="#9db58a"/><circle cx="136" cy="262" r="38" fill="#fbf5e4"/>
    <circle cx="136" cy="262" r="33" fill="none" stroke-width="5" pathLength="120" stroke-dasharray="1 9" stroke-dashoffset=".5"/>
    <path d="M222 346V312H304V346" fill="#cbc3ad"/><path d="M248 346v-12q15-16 30 0v12" fill="#e0a45e"/>
    <path d="M230 312V284H296V312ZM228 284Q263 258 298 284Z" fill="#d3b57f"/><path d="M230 293H296M230 303H296M258 271q5-9 10 0" fill="none"/>
    <path d="M402 304H508V310H402ZM410 310V346M500 310V346" fill="#b98f5c"/>
    <path d="M418 292h16q0 12-8 12t-8-12M444 294h13q0 10-6.5 10t-6.5-10" fill="#fbf5e4"/>
    <path d="M468 299h32l-5 5h-22z" fill="#dc9a9f"/>
    <path d="M436 346q-6-22 10-24l2-8 5 6h6l5-6 2 9q4 8-3 12q4 6 2 11zM437 344q-16 2-13-13" fill="#8d7a58"/>
    <rect x="592" y="208" width="164" height="98" fill="#dfe6d8"/>
    <g clip-path="url(#pane)" stroke-width=".8">
      <path d="M590 270Q630 246 676 266T760 258V310H590Z" fill="#b9c8a3"/><path d="M590 286H760V310H590Z" fill="#d9c9a3"/>
      <path d="M738 288V244" stroke-width="1.6"/><circle cx="738" cy="239" r="7" fill="#dc9a9f"/>
      <path d="M622 272Q626 250 621 230M621 230q-14-6-22 6M621 230q-4-14-18-13M621 230q8-14 20-10M621 230q16-2 20 11" fill="none" stroke="#5f7355" stroke-width="2.4"/>
    </g>
  </g>
  <g id="window-frame" stroke="#57432f" stroke-width="1.3">
    <rect x="592" y="208" width="164" height="98" fill="none" stroke="#5f7355" stroke-width="5"/>
    <path d="M584 306h180v7H584z" fill="#b98f5c"/>
    <path d="M588 204h24q-2 34-17 52l5 46h-12zM760 204h-14q0 34 9 52l-3 46h8z" fill="#e8bcbb"/>
  </g>
  <g id="bus" stroke="#57432f" stroke-width="1.1">
    <rect x="628" y="250" width="100" height="42" rx="8" fill="#fbf5e4"/><path d="M628 274h100v14q0 4-5 4h-90q-5 0-5-4z" fill="#c9737c"/>
    <path d="M635 256h15v13h-15zM654 256h15v13h-15zM673 256h15v13h-15zM692 256h12v13h-12zM709 256h13v33h-13z" fill="#b5cad0"/>
    <circle cx="648" cy="293" r="7" fill="#57432f"/><circle cx="696" cy="293" r="7" fill="#57432f"/>
  </g>
  <g id="grandmother" stroke="#57432f" stroke-width="1.3" stroke-linejoin="round" stroke-linecap="round">
    <path d="M-15-50L-17-4H15L16-50Z" fill="#9db58a"/><path d="M-14-40l28 10M-15-28l29 10M-15-16l26 9" stroke="#5f7355" stroke-dasharray="2 4"/>
    <path d="M-14-4q-2 4 2 4h9v-4M3-4v4h14q2-3-3-4" fill="#a45d5e"/>
    <path d="M-6-94Q-20-88-18-46Q0-50 19-40Q18-80 8-92Z" fill="#e8bcbb"/>
    <circle cx="-11" cy="-113" r="7.5" fill="#e4e0d6"/><circle cx="4" cy="-105" r="13" fill="#e2b78f"/>
    <path d="M-8-99Q-13-118 4-119Q14-119 16-111Q2-113-1-103Z" fill="#e4e0d6"/><path d="M-20-120l15 11" stroke="#bd5f2e"/>
    <g fill="none" stroke-width=".9"><circle cx="11" cy="-105" r="3.6"/><path d="M7-105h-7M9-97q2 1 4-1"/></g>
  </g>
  <g id="arm" stroke-linecap="round" fill="none">
    <path d="M0 0Q4 18 22 18" stroke="#57432f" stroke-width="10"/><path d="M0 0Q4 18 22 18" stroke="#e8bcbb" stroke-width="7.5"/>
    <circle cx="27" cy="18" r="4" fill="#e2b78f" stroke="#57432f"/>
  </g>
  <g id="child" stroke="#57432f" stroke-width="1.3" stroke-linejoin="round" stroke-linecap="round">
    <path d="M-5-14V0h-5M5-14V0H0" fill="none" stroke-width="2.5"/><path d="M-5-46L-14-14H14L5-46Z" fill="#e0a45e"/>
    <path d="M-4-42L-24-48" stroke-width="6"/><path d="M-4-42L-24-48" stroke-width="3.6" stroke="#e2b78f"/>
    <circle cy="-56" r="11" fill="#e2b78f"/><path d="M-11-58Q-8-71 4-68Q16-64 11-48H3Q4-58-11-58" fill="#57432f"/><path d="M-6-54v.5"/>
  </g>
</defs>
