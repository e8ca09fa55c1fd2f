h2 { font-family: var(--font-heading); outline: none }
.hint { font-size: 1.05rem }
ul, ol { padding-inline-start: 1.3rem }
li + li { margin-top: 0.35rem }
.close { width: 100%; margin-top: 1rem }
