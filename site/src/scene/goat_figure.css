.leg, .tail, .head { transform-box: fill-box }
.leg { transform-origin: top }
.tail { transform-origin: bottom right; animation: wag 5s infinite }
.head { transform-origin: 40% 70%; animation: nod 7s ease-in-out infinite }

/* Six strides last as long as the crossing in scene.css. */
.trotting .leg { animation: stride 0.3s linear 6 }
.trotting .leg.late { animation-direction: reverse }

@keyframes stride {
  25% { rotate: 28deg }
  75% { rotate: -28deg }
}

@keyframes wag {
  84%, 92%, 100% { rotate: 0deg }
  88%, 96% { rotate: 25deg }
}

@keyframes nod {
  40%, 70% { rotate: 0deg }
  55% { rotate: 9deg }
}
