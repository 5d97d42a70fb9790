<svg xmlns="http://www.w3.org/2000/svg" width="100mm" height="0.4mm" viewBox="0 0 100 0.4">
<g id="cells">
<polygon fill='#ffffff' points='40,0 40,0.1 60,0.1 60,0 100,0 100,0.4 0,0.4 0,0'/>
</g>
<g id="hatching" fill="none" stroke-width="0.1667">
<path stroke='#000000' d='M100,0.2L0,0.2'/>
</g>
<g id="needles" fill="none" stroke="#000000">
</g>
<g id="clear" fill="none" stroke="#000000" stroke-linecap="round">
<path stroke-width='0.5' d='M40,0L40,0.1'/>
<path stroke-width='0.5' d='M40,0.1L60,0.1'/>
<path stroke-width='0.5' d='M60,0.1L60,0'/>
</g>
<rect id="frame" width="100" height="0.4" fill="none" stroke="#000000" stroke-width="1.5"/>
</svg>
