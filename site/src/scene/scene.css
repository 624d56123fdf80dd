.scene {
  position: relative;
  container-type: inline-size;
}

svg {
  display: block;
  width: 100%;
  height: auto;
  border-radius: 14px;
  box-shadow: 0 6px 20px #0005;
}

.land { transition: filter 1.5s }

/* The goat follows the road from one bank to the other, and then turns to face the bridge. */
.traveler {
  --from: 100%;
  --heading: -1;

  offset-path: path("M160 253L205 251Q490 181 775 251L815 253");
  offset-distance: 0%;
}

.traveler.east {
  --from: 0%;
  --heading: 1;

  offset-distance: 100%;
}

.facing { scale: calc(-1 * var(--heading)) 1 }

.crossing { animation: cross 1.8s ease-in-out }
.crossing .facing { animation: turn 2s }

.victorious > :global(*) { animation: caper 0.45s ease-out 2s 12 alternate }

/* The speech sits in the sky, with its tail pointing at the troll. */
.speech {
  position: absolute;
  top: 4%;
  right: 63%;
  width: 35%;
  margin: 0;
  padding: 0.6em 0.9em;
  border-radius: 1em;
  background: var(--paper);
  box-shadow: 0 2px 8px #0003;
  color: var(--ink);
  font-size: max(1.75cqw, 0.85rem);
  line-height: 1.25;
  transform-origin: right;
  animation: speak 0.35s cubic-bezier(0.3, 1.4, 0.6, 1);
}

.speech::after {
  content: "";
  position: absolute;
  right: -1.2em;
  bottom: 0.5em;
  width: 1.4em;
  height: 1.4em;
  background: inherit;
  clip-path: polygon(0 0, 100% 100%, 0 70%);
}

.speech strong { display: block; margin-top: 0.2em }

@keyframes caper { to { rotate: -14deg; translate: 0 -24px } }
@keyframes speak { from { opacity: 0; scale: 0.8 } }
@keyframes cross { from { offset-distance: var(--from) } }
@keyframes turn { 0%, 90% { scale: var(--heading) 1 } }

/* A small picture has no room for the speech, which goes under it. */
@container (max-width: 44rem) {
  .speech {
    position: relative;
    inset: auto;
    width: auto;
    margin-top: 0.5rem;
    font-size: 0.98rem;
    transform-origin: top;
  }

  .speech::after { inset: -0.8em auto auto 47%; height: 0.9em; clip-path: polygon(50% 0, 100% 100%, 0 100%) }
}
