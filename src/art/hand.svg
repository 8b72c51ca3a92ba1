<defs>
  <g id="hand" stroke-linecap="round" stroke-linejoin="round" fill="none">
    <path d="M56-22Q54-52 34-57" stroke="#57432f" stroke-width="17"/>
    <path d="M56-22Q54-52 34-57" stroke="#d9ab82" stroke-width="14"/>
    <path d="M44-26Q36-50 14-50" stroke="#57432f" stroke-width="17"/><path d="M44-26Q36-50 14-50" stroke="#e2b78f" stroke-width="14"/>
    <path d="M40-20Q20-42-12-27M44 6Q20 22-10 10" stroke="#57432f" stroke-width="19"/>
    <path d="M52-10L420-4" stroke="#57432f" stroke-width="45"/><circle cx="52" cy="-10" r="30" fill="#57432f"/>
    <path d="M52-10L420-4" stroke="#e8c09a" stroke-width="42"/><circle cx="52" cy="-10" r="28.5" fill="#e8c09a"/>
    <path d="M40-20Q20-42-12-27M44 6Q20 22-10 10" stroke="#e8c09a" stroke-width="16"/>
    <path d="M-12 6l9 3q1 6-4 7l-8-3z" fill="#f3dcc6" stroke="#b98f5c"/>
    <path d="M48-26v1M57-22v1M63-14v1M80-24q4 14 0 28" stroke="#b98f5c" stroke-width="1.6"/>
    <path d="M93-32q7 23 0 46" stroke="#57432f" stroke-width="8"/><path d="M93-32q7 23 0 46" stroke="#8fb080" stroke-width="5.5"/>
    <path d="M150-36q8 28 0 56l280 6v-62z" fill="#e0a45e" stroke="#57432f" stroke-width="1.5"/>
  </g>
  <path id="plate" d="M112 831H728Q716 850 640 853L632 862H208L200 853Q124 850 112 831Z" fill="#fbf5e4" stroke="#57432f" stroke-width="1.5"/>
</defs>
