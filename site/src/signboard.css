.signboard {
  --grain: repeating-linear-gradient(179deg, #0000 0 5px, #5a35140f 6px 7px, #0000 8px 13px);
  --nails: radial-gradient(circle at 0.6rem 50%, #3b2a1a 2.5px, #0000 3px),
    radial-gradient(circle at calc(100% - 0.6rem) 50%, #3b2a1a 2.5px, #0000 3px);
  --post: linear-gradient(90deg, #5b3b1f, #3f2813);

  padding: 0.5rem 0 1rem;
  background: var(--post) 14% 0 / 0.9rem 100% no-repeat, var(--post) 86% 0 / 0.9rem 100% no-repeat;
}

h2 {
  margin: 0;
  padding: 0.4rem;
  border-radius: 5px;
  background: var(--nails), var(--grain), #7c2d1c;
  box-shadow: 0 3px 5px #0007;
  color: var(--cream);
  font-size: 1.4rem;
  letter-spacing: 0.15em;
  text-align: center;
  text-transform: uppercase;
}

h2 small {
  margin-left: 0.4rem;
  color: inherit;
  font-size: 0.9rem;
  font-style: italic;
  font-weight: 400;
  letter-spacing: 0;
  text-transform: none;
}

ol { display: grid; gap: 6px; margin: 7px 0 0; padding: 0; list-style: none }

li {
  --wood: #dcb77c;

  display: flex;
  align-items: center;
  justify-content: space-between;
  gap: 0.5rem;
  margin: 0;
  padding: 0.3rem 1.2rem;
  border-radius: 3px 6px 4px 7px;
  background: var(--nails), var(--grain);
  background-color: var(--wood);
  box-shadow: 0 2px 4px #0007;
  color: var(--ink);
  font-size: 1.1rem;
  line-height: 1.15;
  rotate: -0.5deg;
  transition: background-color 0.15s;
}

li:nth-child(3n) { --wood: #d3a96c; rotate: 0.7deg }
li:nth-child(3n + 2) { --wood: #e5c590; rotate: 0.2deg }
li.newest { animation: nail-up 0.6s cubic-bezier(0.3, 1.5, 0.6, 1) }
li.charged { background-color: var(--red); color: #fff6e3 }

.title, .wording { display: block }
.title { font-size: 0.68rem; letter-spacing: 0.08em; text-transform: uppercase }
.wording { font-size: 0.97rem; font-weight: 700 }

.newest .title::after {
  content: "new";
  margin-left: 0.4rem;
  padding: 0 0.3rem;
  border-radius: 3px;
  background: var(--ink);
  color: var(--gold);
}

.crowded ol { gap: 3px }
.crowded li { padding-block: 0.1rem; line-height: 1.05 }

.notice, .small-print {
  background: var(--cream);
  box-shadow: 0 3px 6px #0007;
  color: var(--ink);
}

.notice { display: grid; gap: 0.6rem; margin: 0.9rem 1rem 0.5rem; padding: 1.1rem 1.25rem; rotate: 1deg }
.notice p { margin: 0; line-height: 1.35 }
.notice strong { font-size: 1.25rem }

.small-print { width: fit-content; margin: 0.6rem auto 0; padding: 0.15rem 1.2rem; font-size: 0.85rem; font-style: italic; rotate: -1deg; text-align: center }

@keyframes nail-up {
  from { opacity: 0; rotate: -7deg; scale: 1.25 }
}

/* A full signboard only fits a low window if its planks lose their titles. */
@media (min-width: 62rem) and (max-height: 48rem) {
  .crowded li { padding-block: 0.2rem }
  .crowded .title { display: none }
}

@media (max-width: 62rem) {
  .signboard { padding-block: 0.3rem 0.5rem }
  h2 { padding: 0.2rem; font-size: 1.1rem }
  ol, .crowded ol { grid-template-columns: repeat(auto-fill, minmax(10.5rem, 1fr)); gap: 4px }
  li, .crowded li { gap: 0.2rem; padding: 0.2rem 0.45rem; background-image: var(--grain); font-size: 1rem; line-height: 1.05 }
  .title { font-size: 0.62rem; letter-spacing: 0.03em }
  .wording { font-size: 0.88rem }
  .notice { gap: 0.3rem; margin: 0.5rem 0.4rem 0; padding: 0.7rem 0.9rem; rotate: 0.5deg; font-size: 0.95rem }
}
