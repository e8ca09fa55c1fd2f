.steady { display: grid }
.steady::after { content: attr(data-room); visibility: hidden }
.steady > span, .steady::after { grid-area: 1 / 1 }
