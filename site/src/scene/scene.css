.scene {
  position: relative;
  overflow: hidden;
  border-radius: 14px;
  box-shadow: 0 6px 20px #0005;
}

svg { display: block; width: 100%; height: auto }
.land { transition: filter 1.5s }

/* The goat follows the road from one bank to the other, and then turns to face the bridge. */
.traveler {
  --from: 100%;
  --heading: -1;

  offset-path: path("M160 253L205 251Q490 181 775 251L815 253");
  offset-distance: 0%;
}

.traveler.east {
  --from: 0%;
  --heading: 1;

  offset-distance: 100%;
}

.facing { scale: calc(-1 * var(--heading)) 1 }

.crossing { animation: cross 1.8s ease-in-out }
.crossing .facing { animation: turn 2s }

@keyframes cross { from { offset-distance: var(--from) } }
@keyframes turn { 0%, 90% { scale: var(--heading) 1 } }
