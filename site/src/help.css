.help { display: grid; gap: 0.8rem; line-height: 1.35 }
h2, h3, p, li { margin: 0 }
ol, ul { display: grid; gap: 0.6rem; margin: 0; padding-left: 1.3rem }
p { color: var(--faded-ink) }
button { justify-self: end }
h2 { outline: none }
