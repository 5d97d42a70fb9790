<svg xmlns="http://www.w3.org/2000/svg" width="300mm" height="200mm" viewBox="0 0 300 200">
<g id="cells">
<path fill='#ffffff' fill-rule='evenodd' d='M300,0L300,200L0,200L0,0ZM100,120L200,120L200,80L100,80Z'/>
</g>
<g id="hatching" fill="none" stroke-width="0.1667">
<path stroke='#000000' d='M300,150L0,150M300,100L200,100M100,100L0,100M300,50L0,50'/>
</g>
<g id="needles" fill="none" stroke="#000000">
</g>
<g id="clear" fill="none" stroke="#000000" stroke-linecap="round">
<path stroke-width='0.5' d='M100,80L100,120'/>
<path stroke-width='0.5' d='M100,120L200,120'/>
<path stroke-width='0.5' d='M200,120L200,80'/>
<path stroke-width='0.5' d='M200,80L100,80'/>
</g>
<rect id="frame" width="300" height="200" fill="none" stroke="#000000" stroke-width="1.5"/>
</svg>
