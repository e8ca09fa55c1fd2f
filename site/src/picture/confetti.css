@media (prefers-reduced-motion: no-preference) {
  path { animation: fall linear both }
}

@keyframes fall {
  35% { translate: 35px 220px }
  70% { translate: -15px 450px }
  to { translate: 30px 650px; rotate: 540deg }
}
