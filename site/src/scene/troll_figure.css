.breathing { animation: breathe 4s ease-in-out infinite alternate }
.pupil { transition: translate 1.6s ease-in-out }
.lid, .brow { transition: translate 0.2s, rotate 0.2s }

.forearm { transform-origin: 132px 212px }
.swinging { animation: hammer 0.3s ease-in 3 }

.palm { transform-origin: -155px 182px }
.gloating .palm { animation: beckon 0.5s ease-in-out infinite alternate }

@keyframes breathe { to { translate: 0 3px } }
@keyframes hammer { 70% { rotate: 42deg } }
@keyframes beckon { to { rotate: 14deg } }
