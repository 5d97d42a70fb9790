<svg xmlns="http://www.w3.org/2000/svg" width="60mm" height="40mm" viewBox="0 0 60 40">
<g id="cells">
<polygon fill='#ffffff' points='23.2114,0 60,0 60,8.6574'/>
<polygon fill='#ffffff' points='60,8.6574 60,13.9997 54.1655,34.0967 0,18.3713 0,0 23.2114,0'/>
<polygon fill='#ffffff' points='60,13.9997 60,40 52.4516,40'/>
<polygon fill='#ffffff' points='52.4516,40 20.989,40 25.1486,25.6725 54.1655,34.0967'/>
<polygon fill='#ffffff' points='25.1486,25.6725 20.989,40 0,40 0,18.3713'/>
</g>
<g id="hatching" fill="none" stroke-width="0.1667">
<path stroke='#000000' d='M60,4.3287L41.6057,0'/>
<path stroke='#000000' d='M57.7979,21.5847L0,4.8046'/>
<path stroke='#000000' d='M56.2258,40L60,26.9999'/>
<path stroke='#000000' d='M49.8238,32.8362L23.0688,32.8362'/>
<path stroke='#000000' d='M0,29.1856L22.253,35.6462'/>
</g>
<g id="needles" fill="none" stroke="#000000">
<path stroke-width='0.5' d='M23.2114,0L60,8.6574'/>
<path stroke-width='0.5' d='M60,13.9997L52.4516,40'/>
<path stroke-width='0.35' d='M54.1655,34.0967L0,18.3713'/>
<path stroke-width='0.3' d='M25.1486,25.6725L20.989,40'/>
</g>
<rect id="frame" width="60" height="40" fill="none" stroke="#000000" stroke-width="1.5"/>
</svg>
