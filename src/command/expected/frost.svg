<svg xmlns="http://www.w3.org/2000/svg" width="60mm" height="40mm" viewBox="0 0 60 40">
<g id="cells">
<linearGradient id="c0" gradientUnits="userSpaceOnUse" x1="60" y1="0" x2="41.4391" y2="0"><stop stop-color="#5d88ba"/><stop offset="1" stop-color="#244e7c"/></linearGradient>
<polygon fill='url(#c0)' points='41.4391,14.0108 42.4392,0 60,0 60,40 47.5454,40'/>
<linearGradient id="c1" gradientUnits="userSpaceOnUse" x1="41.4391" y1="14.0108" x2="33.8943" y2="15.7835"><stop stop-color="#6e7cb6"/><stop offset="1" stop-color="#384378"/></linearGradient>
<polygon fill='url(#c1)' points='47.5454,40 39.5841,40 41.4391,14.0108'/>
<linearGradient id="c2" gradientUnits="userSpaceOnUse" x1="0" y1="0" x2="0" y2="40"><stop stop-color="#589ac2"/><stop offset="1" stop-color="#185e83"/></linearGradient>
<polygon fill='url(#c2)' points='39.5841,40 0,40 0,0 42.4392,0'/>
</g>
<g id="hatching" fill="none" stroke-width="0.1667">
<path stroke='#7ba7db' d='M50.7196,0L50.7196,40'/>
<path stroke='#8c9bd7' d='M40.5116,27.0054L43.5647,40'/>
<path stroke='#7ab9e1' d='M0,10L41.7254,10M0,20L41.0116,20M0,30L40.2978,30'/>
</g>
<g id="needles" fill="none" stroke="#f4fbff">
<path stroke-width='0.5' d='M41.4391,14.0108L47.5454,40'/>
<path stroke-width='0.5' d='M42.4392,0L39.5841,40'/>
</g>
<rect id="frame" width="60" height="40" fill="none" stroke="#f4fbff" stroke-width="1.5"/>
</svg>
