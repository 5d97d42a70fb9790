<svg xmlns="http://www.w3.org/2000/svg" width="120mm" height="40mm" viewBox="0 0 120 40">
<g id="cells">
<path fill='#ffffff' fill-rule='evenodd' d='M120,0L120,40L0,40L0,0ZM40,20L50,30L60,20L50,10Z'/>
</g>
<g id="hatching" fill="none" stroke-width="0.1667">
<path stroke='#000000' d='M120,30L50,30M50,30L0,30M120,20L60,20M40,20L0,20M120,10L50,10M50,10L0,10'/>
</g>
<g id="needles" fill="none" stroke="#000000">
</g>
<g id="clear" fill="none" stroke="#000000" stroke-linecap="round">
<path stroke-width='0.5' d='M50,10L40,20'/>
<path stroke-width='0.5' d='M40,20L50,30'/>
<path stroke-width='0.5' d='M50,30L60,20'/>
<path stroke-width='0.5' d='M60,20L50,10'/>
</g>
<rect id="frame" width="120" height="40" fill="none" stroke="#000000" stroke-width="1.5"/>
</svg>
