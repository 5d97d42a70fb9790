<svg xmlns="http://www.w3.org/2000/svg" width="120mm" height="40mm" viewBox="0 0 120 40">
<g id="cells">
<linearGradient id="c0" gradientUnits="userSpaceOnUse" x1="0" y1="0" x2="0" y2="40"><stop stop-color="#f89bb2"/><stop offset="1" stop-color="#bd5673"/></linearGradient>
<polygon fill='url(#c0)' points='120,0 120,30 60,30 60,40 0,40 0,10 110,10 110,0'/>
</g>
<g id="hatching" fill="none" stroke-width="0.1667">
<path stroke='#fecbd6' d='M110,5L120,5M110,10L120,10M0,15L120,15M0,20L120,20M0,25L120,25M0,30L60,30M0,35L60,35'/>
</g>
<g id="needles" fill="none" stroke="#141024">
</g>
<g id="clear" fill="none" stroke="#141024" stroke-linecap="round">
<path stroke-width='0.5' d='M0,10L110,10'/>
<path stroke-width='0.5' d='M110,10L110,0'/>
<path stroke-width='0.5' d='M60,30L60,40'/>
<path stroke-width='0.5' d='M120,30L60,30'/>
</g>
<rect id="frame" width="120" height="40" fill="none" stroke="#141024" stroke-width="1.5"/>
</svg>
