<svg xmlns="http://www.w3.org/2000/svg" width="300mm" height="200mm" viewBox="0 0 300 200">
<g id="cells">
<path fill='#ffffff' fill-rule='evenodd' d='M300,0L300,200L0,200L0,0ZM100,120.01L200,120.01L200,80.01L100,80.01Z'/>
</g>
<g id="hatching" fill="none" stroke-width="0.1667">
<path stroke='#000000' d='M300,160L0,160M300,120L200,120M100,120L0,120M300,80L200,80M100,80L0,80M300,40L0,40'/>
</g>
<g id="needles" fill="none" stroke="#000000">
</g>
<g id="clear" fill="none" stroke="#000000" stroke-linecap="round">
<path stroke-width='0.5' d='M100,80.01L100,120.01'/>
<path stroke-width='0.5' d='M100,120.01L200,120.01'/>
<path stroke-width='0.5' d='M200,120.01L200,80.01'/>
<path stroke-width='0.5' d='M200,80.01L100,80.01'/>
</g>
<rect id="frame" width="300" height="200" fill="none" stroke="#000000" stroke-width="1.5"/>
</svg>
