<svg xmlns="http://www.w3.org/2000/svg" width="100mm" height="100mm" viewBox="0 0 100 100">
<g id="cells">
<polygon fill='#ffffff' points='66.6274,40.5637 86.09,100 0,100 0,98.619'/>
<polygon fill='#ffffff' points='0,98.619 0,0 88.4181,0 99.4423,11.9707'/>
<polygon fill='#ffffff' points='99.4423,11.9707 100,12.5762 100,100 86.09,100 66.6274,40.5637'/>
<polygon fill='#ffffff' points='88.4181,0 100,0 100,12.5762'/>
</g>
<g id="hatching" fill="none" stroke-width="0.1667">
<path stroke='#000000' d='M42.2525,100L76.3587,70.2818'/>
<path stroke='#000000' d='M56.5903,0L0,49.3095'/>
<path stroke='#000000' d='M83.3137,26.0242L83.3137,91.5217'/>
<path stroke='#000000' d='M100,6.2881L94.2091,0'/>
</g>
<g id="needles" fill="none" stroke="#000000">
<path stroke-width='0.5' d='M99.4423,11.9707L0,98.619'/>
<path stroke-width='0.5' d='M88.4181,0L100,12.5762'/>
<path stroke-width='0.5' d='M66.6274,40.5637L86.09,100'/>
</g>
<rect id="frame" width="100" height="100" fill="none" stroke="#000000" stroke-width="1.5"/>
</svg>
