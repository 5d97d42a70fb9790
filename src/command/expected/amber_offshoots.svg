<svg xmlns="http://www.w3.org/2000/svg" width="60mm" height="40mm" viewBox="0 0 60 40">
<g id="cells">
<linearGradient id="c0" gradientUnits="userSpaceOnUse" x1="51.0109" y1="24.0223" x2="52.5437" y2="0.8526"><stop stop-color="#e0a462"/><stop offset="1" stop-color="#a16618"/></linearGradient>
<polygon fill='url(#c0)' points='0,20.6477 0,0 39.6552,0 48.5557,0.5889 56.2433,16.2018 51.0109,24.0223'/>
<linearGradient id="c1" gradientUnits="userSpaceOnUse" x1="0" y1="20.6477" x2="-1.2747" y2="39.9157"><stop stop-color="#e3b277"/><stop offset="1" stop-color="#a97121"/></linearGradient>
<polygon fill='url(#c1)' points='60,24.617 60,40 0,40 0,20.6477'/>
<linearGradient id="c2" gradientUnits="userSpaceOnUse" x1="51.0109" y1="24.0223" x2="57.4952" y2="28.3607"><stop stop-color="#cd864b"/><stop offset="1" stop-color="#8c4b00"/></linearGradient>
<polygon fill='url(#c2)' points='51.0109,24.0223 60,10.5869 60,24.617'/>
<linearGradient id="c3" gradientUnits="userSpaceOnUse" x1="56.2433" y1="16.2018" x2="65.6878" y2="11.5515"><stop stop-color="#a7553b"/><stop offset="1" stop-color="#671a00"/></linearGradient>
<polygon fill='url(#c3)' points='56.2433,16.2018 48.2658,0 60,0 60,10.5869'/>
<linearGradient id="c4" gradientUnits="userSpaceOnUse" x1="48.5557" y1="0.5889" x2="48.5932" y2="0.0217"><stop stop-color="#e2b075"/><stop offset="1" stop-color="#a87020"/></linearGradient>
<polygon fill='url(#c4)' points='48.5557,0.5889 39.6552,0 48.2658,0'/>
</g>
<g id="hatching" fill="none" stroke-width="0.1667">
<path stroke='#eecaa6' d='M54.4778,12.6161L0,9.0121'/>
<path stroke='#f1d7ba' d='M0,30.3238L60,34.2932'/>
<path stroke='#e8a875' d='M55.5055,24.3197L60,17.602'/>
<path stroke='#c87358' d='M59.6231,11.1502L54.1329,0'/>
<path stroke='#f1d6b8' d='M48.4107,0.2944L43.9605,0'/>
</g>
<g id="needles" fill="none" stroke="#fff6e0">
<path stroke-width='0.5' d='M0,20.6477L60,24.617'/>
<path stroke-width='0.35' d='M51.0109,24.0223L60,10.5869'/>
<path stroke-width='0.3' d='M56.2433,16.2018L48.2658,0'/>
<path stroke-width='0.275' d='M48.5557,0.5889L39.6552,0'/>
</g>
<rect id="frame" width="60" height="40" fill="none" stroke="#fff6e0" stroke-width="1.5"/>
</svg>
