.fades { transition: opacity 1.5s }
.sun { transition: translate 1.5s }

.cloud { animation: drift 26s ease-in-out infinite alternate }
.cloud.slow { animation-duration: 38s }
.ripples { animation: lap 3s ease-in-out infinite alternate }

@keyframes drift { to { translate: 70px } }
@keyframes lap { to { translate: 12px } }
