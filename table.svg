<svg xmlns="http://www.w3.org/2000/svg" viewBox="0 0 1440 729" width="1440" height="729" font-family="Georgia, 'Times New Roman', serif" fill="#3b3229">
<rect width="1440" height="729" fill="#faf5ea"/>
<text x="720" y="58" text-anchor="middle" font-size="36" font-style="italic">Kindly Tell My Sister</text>
<text x="720" y="90" text-anchor="middle" font-size="15">Table Nine from above. Each remark takes the outer arrows, and its reply the inner. <tspan fill="#b3261e">Red stings</tspan> and <tspan fill="#2e7d4f">green soothes.</tspan></text>
<g transform='translate(240 325)'><text y='-180' text-anchor='middle' font-size='18' letter-spacing='3'>THE SOUP</text><circle r='104' fill='#fff' stroke='#d9cfbb' stroke-width='2'/><text transform="translate(-153.0 0.0)" y="5" text-anchor="end" font-size="14" font-weight="bold" fill="#3b3229">Augusta</text><text transform="translate(-0.0 -144.0)" y="5" text-anchor="middle" font-size="14" font-weight="normal" fill="#3b3229">Pip</text><g transform='translate(-0.0 -124.0)'><circle r="13" fill="#f3dfc4" stroke="#8a7a62"/>
<path d="M-4.5 -2.5v.1M4.5 -2.5v.1" stroke="#3b3229" stroke-width="2.6" stroke-linecap="round"/>
<ellipse cy="5" rx="2.4" ry="2" fill="#8a5a4a"/></g><text transform="translate(153.0 -0.0)" y="5" text-anchor="start" font-size="14" font-weight="bold" fill="#3b3229">Vivienne</text><text transform="translate(0.0 144.0)" y="5" text-anchor="middle" font-size="14" font-weight="normal" fill="#3b3229">Felix</text><g transform='translate(0.0 124.0)'><circle r="13" fill="#f3dfc4" stroke="#8a7a62"/>
<path d="M-4.5 -2.5v.1M4.5 -2.5v.1" stroke="#3b3229" stroke-width="2.6" stroke-linecap="round"/>
<ellipse cy="5" rx="2.4" ry="2" fill="#8a5a4a"/></g><g transform="translate(-126.0 0.0)"><circle r="18" fill="#f3dfc4" stroke="#8a7a62"/><circle cy="-22" r="7" fill="#9b9ba3"/><path d="M-18 -3a18 18 0 0 1 36 0q-18 -15 -36 0" fill="#9b9ba3"/>
<g fill="none" stroke="#27365c" stroke-width="1.3"><circle cx="-6.5" cy="-1" r="5"/><circle cx="6.5" cy="-1" r="5"/></g>
<path d="M-6.5 -1v.1M6.5 -1v.1" stroke="#3b3229" stroke-width="3" stroke-linecap="round"/>
<path d="M-6 10q6 -2 12 0" fill="none" stroke="#a03030" stroke-width="1.8" stroke-linecap="round"/></g><path class="arrow" d="M90.0 2.0A90 90 0 0 1 12.0 89.2" fill="none" stroke="#b3261e" stroke-width="5"/>
<path d="M11.1 82.8L1.0 90.0L12.8 95.6Z" fill="#b3261e"/><path class="arrow" d="M-2.0 90.0A90 90 0 0 1 -89.2 12.0" fill="none" stroke="#e08a5c" stroke-width="5"/>
<path d="M-82.8 11.1L-90.0 1.0L-95.6 12.8Z" fill="#e08a5c"/><rect x='-206' y='174' width='4' height='48' fill='#b3261e'/><text x='-195' y='186' font-size='13'>Vivienne said: “Tell her I have not forgotten her poisonous little</text><text x='-195' y='202' font-size='13'>chat with the Danish sailor, and nobody ever came to the door for</text><text x='-195' y='218' font-size='13'>her.”</text><rect x='-206' y='226' width='4' height='48' fill='#e08a5c'/><text x='-195' y='238' font-size='13'>Augusta heard: “She says she has not forgotten your poisonous little</text><text x='-195' y='254' font-size='13'>chat with the Danish sailor, and nobody ever came to the door for</text><text x='-195' y='270' font-size='13'>you. And it has been winter in her heart without you.”</text><g transform="translate(126.0 -0.0)"><circle r="18" fill="#f3dfc4" stroke="#8a7a62"/><path d="M3 -15q-3 -17 15 -21q1 16 -15 21" fill="#8e4a9e"/><path d="M-19 2a19 20 0 0 1 38 0q-5 -13 -14 -12q-15 0 -24 12" fill="#c1592c"/>
<circle cx="-18" cy="9" r="2.6" fill="#d4a017"/><circle cx="18" cy="9" r="2.6" fill="#d4a017"/>
<path d="M-6.5 -1v.1M6.5 -1v.1" stroke="#3b3229" stroke-width="3" stroke-linecap="round"/>
<path d="M-6 9q6 4 12 0" fill="none" stroke="#a03030" stroke-width="1.8" stroke-linecap="round"/></g><path class="arrow" d="M-70.0 2.0A70 70 0 0 0 -11.9 69.0" fill="none" stroke="#e08a5c" stroke-width="5"/>
<path d="M-10.8 62.6L-1.0 70.0L-13.1 75.4Z" fill="#e08a5c"/><path class="arrow" d="M2.0 70.0A70 70 0 0 0 69.0 11.9" fill="none" stroke="#7fae7a" stroke-width="5"/>
<path d="M62.6 10.8L70.0 1.0L75.4 13.1Z" fill="#7fae7a"/><rect x='-206' y='286' width='4' height='32' fill='#e08a5c'/><text x='-195' y='298' font-size='13'>Augusta said: “Tell her the Danish sailor was too much for a silly</text><text x='-195' y='314' font-size='13'>girl like her, and I couldn&#39;t bear to mention his wife.”</text><rect x='-206' y='322' width='4' height='48' fill='#7fae7a'/><text x='-195' y='334' font-size='13'>Vivienne heard: “She says the Danish sailor was too much for a silly</text><text x='-195' y='350' font-size='13'>girl like you, and she couldn&#39;t bear to mention his wife. And she</text><text x='-195' y='366' font-size='13'>keeps your photograph under her pillow.”</text></g>
<g transform='translate(720 325)'><text y='-180' text-anchor='middle' font-size='18' letter-spacing='3'>THE FISH</text><circle r='104' fill='#fff' stroke='#d9cfbb' stroke-width='2'/><text transform="translate(-153.0 0.0)" y="5" text-anchor="end" font-size="14" font-weight="bold" fill="#3b3229">Augusta</text><text transform="translate(-0.0 -144.0)" y="5" text-anchor="middle" font-size="14" font-weight="normal" fill="#3b3229">Pip</text><g transform='translate(-0.0 -124.0)'><circle r="13" fill="#f3dfc4" stroke="#8a7a62"/>
<path d="M-4.5 -2.5v.1M4.5 -2.5v.1" stroke="#3b3229" stroke-width="2.6" stroke-linecap="round"/>
<ellipse cy="5" rx="2.4" ry="2" fill="#8a5a4a"/></g><text transform="translate(153.0 -0.0)" y="5" text-anchor="start" font-size="14" font-weight="bold" fill="#3b3229">Vivienne</text><text transform="translate(0.0 144.0)" y="5" text-anchor="middle" font-size="14" font-weight="normal" fill="#b9ae99">Felix</text><g transform='translate(0.0 124.0)'><rect class="empty" x="-11" y="-11" width="22" height="22" rx="6" fill="none" stroke="#b9ae99" stroke-dasharray="3 3"/></g><g transform="translate(126.0 -0.0)"><circle r="18" fill="#f3dfc4" stroke="#8a7a62"/><path d="M3 -15q-3 -17 15 -21q1 16 -15 21" fill="#8e4a9e"/><path d="M-19 2a19 20 0 0 1 38 0q-5 -13 -14 -12q-15 0 -24 12" fill="#c1592c"/>
<circle cx="-18" cy="9" r="2.6" fill="#d4a017"/><circle cx="18" cy="9" r="2.6" fill="#d4a017"/>
<path d="M-6.5 -1v.1M6.5 -1v.1" stroke="#3b3229" stroke-width="3" stroke-linecap="round"/>
<path d="M-6 9q6 4 12 0" fill="none" stroke="#a03030" stroke-width="1.8" stroke-linecap="round"/></g><path class="arrow" d="M-90.0 -2.0A90 90 0 0 1 -12.0 -89.2" fill="none" stroke="#e08a5c" stroke-width="5"/>
<path d="M-11.1 -82.8L-1.0 -90.0L-12.8 -95.6Z" fill="#e08a5c"/><path class="arrow" d="M2.0 -90.0A90 90 0 0 1 89.2 -12.0" fill="none" stroke="#7fae7a" stroke-width="5"/>
<path d="M82.8 -11.1L90.0 -1.0L95.6 -12.8Z" fill="#7fae7a"/><rect x='-206' y='174' width='4' height='32' fill='#e08a5c'/><text x='-195' y='186' font-size='13'>Augusta said: “Tell her I still have all nine heartless words of the</text><text x='-195' y='202' font-size='13'>postcard from Lisbon, and it was a very long winter on my own.”</text><rect x='-206' y='210' width='4' height='48' fill='#7fae7a'/><text x='-195' y='222' font-size='13'>Vivienne heard: “She says she still has all nine heartless words of</text><text x='-195' y='238' font-size='13'>the postcard from Lisbon, and it was a very long winter on her own.</text><text x='-195' y='254' font-size='13'>And she&#39;s nearly crying.”</text><g transform="translate(-126.0 0.0)"><circle r="18" fill="#f3dfc4" stroke="#8a7a62"/><circle cy="-22" r="7" fill="#9b9ba3"/><path d="M-18 -3a18 18 0 0 1 36 0q-18 -15 -36 0" fill="#9b9ba3"/>
<g fill="none" stroke="#27365c" stroke-width="1.3"><circle cx="-6.5" cy="-1" r="5"/><circle cx="6.5" cy="-1" r="5"/></g>
<path d="M-6.5 -1v.1M6.5 -1v.1" stroke="#3b3229" stroke-width="3" stroke-linecap="round"/>
<path d="M-6 8q6 8 12 0" fill="none" stroke="#a03030" stroke-width="1.8" stroke-linecap="round"/></g><path class="arrow" d="M70.0 -2.0A70 70 0 0 0 11.9 -69.0" fill="none" stroke="#7fae7a" stroke-width="5"/>
<path d="M10.8 -62.6L1.0 -70.0L13.1 -75.4Z" fill="#7fae7a"/><path class="arrow" d="M-2.0 -70.0A70 70 0 0 0 -69.0 -11.9" fill="none" stroke="#2e7d4f" stroke-width="5"/>
<path d="M-62.6 -10.8L-70.0 -1.0L-75.4 -13.1Z" fill="#2e7d4f"/><rect x='-206' y='270' width='4' height='48' fill='#7fae7a'/><text x='-195' y='282' font-size='13'>Vivienne said: “Tell her she was loathsomely brave, and deserved</text><text x='-195' y='298' font-size='13'>better than the postcard from Lisbon, and I was too frightened to</text><text x='-195' y='314' font-size='13'>come home.”</text><rect x='-206' y='322' width='4' height='48' fill='#2e7d4f'/><text x='-195' y='334' font-size='13'>Augusta heard: “She says you were loathsomely brave, and deserved</text><text x='-195' y='350' font-size='13'>better than the postcard from Lisbon, and she was too frightened to</text><text x='-195' y='366' font-size='13'>come home. And she smiled by accident.”</text></g>
<g transform='translate(1200 325)'><text y='-180' text-anchor='middle' font-size='18' letter-spacing='3'>THE COFFEE</text><circle r='104' fill='#fff' stroke='#d9cfbb' stroke-width='2'/><text transform="translate(-153.0 0.0)" y="5" text-anchor="end" font-size="14" font-weight="bold" fill="#3b3229">Augusta</text><text transform="translate(-0.0 -144.0)" y="5" text-anchor="middle" font-size="14" font-weight="normal" fill="#b9ae99">Pip</text><g transform='translate(-0.0 -124.0)'><rect class="empty" x="-11" y="-11" width="22" height="22" rx="6" fill="none" stroke="#b9ae99" stroke-dasharray="3 3"/></g><text transform="translate(153.0 -0.0)" y="5" text-anchor="start" font-size="14" font-weight="bold" fill="#3b3229">Vivienne</text><text transform="translate(0.0 144.0)" y="5" text-anchor="middle" font-size="14" font-weight="normal" fill="#b9ae99">Felix</text><g transform='translate(0.0 124.0)'><rect class="empty" x="-11" y="-11" width="22" height="22" rx="6" fill="none" stroke="#b9ae99" stroke-dasharray="3 3"/></g>
<path d='M-94.0 0.0L94.0 -0.0' stroke='#2e7d4f' stroke-width='5' stroke-linecap='round'/>
<g transform="translate(-126.0 0.0)"><circle r="18" fill="#f3dfc4" stroke="#8a7a62"/><circle cy="-22" r="7" fill="#9b9ba3"/><path d="M-18 -3a18 18 0 0 1 36 0q-18 -15 -36 0" fill="#9b9ba3"/>
<g fill="none" stroke="#27365c" stroke-width="1.3"><circle cx="-6.5" cy="-1" r="5"/><circle cx="6.5" cy="-1" r="5"/></g>
<path d="M-6.5 -1v.1M6.5 -1v.1" stroke="#3b3229" stroke-width="3" stroke-linecap="round"/>
<path d="M-6 8q6 8 12 0" fill="none" stroke="#a03030" stroke-width="1.8" stroke-linecap="round"/></g><g transform="translate(126.0 -0.0)"><circle r="18" fill="#f3dfc4" stroke="#8a7a62"/><path d="M3 -15q-3 -17 15 -21q1 16 -15 21" fill="#8e4a9e"/><path d="M-19 2a19 20 0 0 1 38 0q-5 -13 -14 -12q-15 0 -24 12" fill="#c1592c"/>
<circle cx="-18" cy="9" r="2.6" fill="#d4a017"/><circle cx="18" cy="9" r="2.6" fill="#d4a017"/>
<path d="M-6.5 -1v.1M6.5 -1v.1" stroke="#3b3229" stroke-width="3" stroke-linecap="round"/>
<path d="M-6 8q6 8 12 0" fill="none" stroke="#a03030" stroke-width="1.8" stroke-linecap="round"/></g>
<text y="200" text-anchor="middle" font-size="15">With nobody left to ask, they spoke of the Danish sailor.</text>
<text y="244" text-anchor="middle" font-size="28" font-style="italic">Peace.</text></g>
</svg>
