.newest { animation: nail-up 0.5s cubic-bezier(0.3, 1.5, 0.6, 1) }
.hoarded { animation: drop 0.5s ease-in }

@keyframes nail-up { from { opacity: 0; scale: 2.5 } }
@keyframes drop { from { opacity: 0; translate: 0 -40px } }
