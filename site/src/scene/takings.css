.newest { animation: nail-up 0.5s cubic-bezier(0.3, 1.5, 0.6, 1) }
.hoarded { animation: drop 0.5s ease-in 0.6s backwards }

.perch { transition: translate 0.4s }
.bird { transition: translate 2s ease-in, opacity 2s ease-in }
.flown .bird { opacity: 0; translate: -260px -220px }

.payment circle {
  offset-path: path("M160 222Q230 70 320 164");
  opacity: 0;
  animation: toss 0.6s linear;
}

.from-east circle { offset-path: path("M815 222Q560 -90 320 164") }

@keyframes nail-up { from { opacity: 0; scale: 2.5 } }
@keyframes toss {
  from { offset-distance: 0%; opacity: 1 }
  to { offset-distance: 100%; opacity: 1 }
}

@keyframes drop { from { opacity: 0; translate: 0 -40px } }
