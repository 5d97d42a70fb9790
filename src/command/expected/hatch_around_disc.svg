<svg xmlns="http://www.w3.org/2000/svg" width="12mm" height="4mm" viewBox="0 0 12 4">
<g id="cells">
<path fill='#ffffff' fill-rule='evenodd' d='M12,0L12,4L0,4L0,0ZM6.52,1.78L6.22,1.48L5.78,1.48L5.48,1.78L5.48,2.22L5.78,2.52L6.22,2.52L6.52,2.22Z'/>
</g>
<g id="hatching" fill="none" stroke-width="0.0333">
<path stroke='#000000' d='M12,3.5L0,3.5M12,3L0,3M12,2.5L6.24,2.5M5.76,2.5L0,2.5M12,2L6.52,2M5.48,2L0,2M12,1.5L6.24,1.5M5.76,1.5L0,1.5M12,1L0,1M12,0.5L0,0.5'/>
</g>
<g id="needles" fill="none" stroke="#000000">
</g>
<g id="clear" fill="none" stroke="#000000" stroke-linecap="round">
<path stroke-width='0.1' d='M6.52,2.22L6.52,1.78'/>
<path stroke-width='0.1' d='M6.52,1.78L6.22,1.48'/>
<path stroke-width='0.1' d='M6.22,1.48L5.78,1.48'/>
<path stroke-width='0.1' d='M5.78,1.48L5.48,1.78'/>
<path stroke-width='0.1' d='M5.48,1.78L5.48,2.22'/>
<path stroke-width='0.1' d='M5.48,2.22L5.78,2.52'/>
<path stroke-width='0.1' d='M5.78,2.52L6.22,2.52'/>
<path stroke-width='0.1' d='M6.22,2.52L6.52,2.22'/>
</g>
<rect id="frame" width="12" height="4" fill="none" stroke="#000000" stroke-width="0.3"/>
</svg>
