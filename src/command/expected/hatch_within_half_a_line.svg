<svg xmlns="http://www.w3.org/2000/svg" width="300mm" height="200mm" viewBox="0 0 300 200">
<g id="cells">
<path fill='#ffffff' fill-rule='evenodd' d='M300,0L300,200L0,200L0,0ZM30,100.9L90,100.9L90,80.9L30,80.9ZM150,101.1L210,101.1L210,81.1L150,81.1Z'/>
</g>
<g id="hatching" fill="none" stroke-width="0.6667">
<path stroke='#000000' d='M300,160L0,160M300,120L0,120M300,80L90,80M30,80L0,80M300,40L0,40'/>
</g>
<g id="needles" fill="none" stroke="#000000">
</g>
<g id="clear" fill="none" stroke="#000000" stroke-linecap="round">
<path stroke-width='2' d='M30,80.9L30,100.9'/>
<path stroke-width='2' d='M30,100.9L90,100.9'/>
<path stroke-width='2' d='M90,100.9L90,80.9'/>
<path stroke-width='2' d='M90,80.9L30,80.9'/>
<path stroke-width='2' d='M150,81.1L150,101.1'/>
<path stroke-width='2' d='M150,101.1L210,101.1'/>
<path stroke-width='2' d='M210,101.1L210,81.1'/>
<path stroke-width='2' d='M210,81.1L150,81.1'/>
</g>
<rect id="frame" width="300" height="200" fill="none" stroke="#000000" stroke-width="6"/>
</svg>
