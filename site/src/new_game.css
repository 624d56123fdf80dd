form { gap: 0.75rem; max-width: none }
h2, p { margin: 0 }

.goats { display: grid; grid-template-columns: repeat(3, minmax(0, 1fr)); gap: 0.6rem }

.goat {
  position: relative;
  display: flex;
  flex-direction: column;
  align-items: center;
  gap: 0.1rem;
  padding: 0.4rem 0.4rem 0.6rem;
  border: 2px solid var(--rule);
  border-radius: 10px;
  background: var(--paper);
  line-height: 1.2;
  text-align: center;
  cursor: pointer;
}

.goat:has(:checked) { border-color: var(--green); box-shadow: 0 0 0 2px var(--green) }
.goat input { position: absolute; top: 0.7rem; left: 0.7rem; margin: 0 }

.goat svg {
  width: 100%;
  height: auto;
  margin-bottom: 0.3rem;
  border-radius: 6px;
  background: linear-gradient(#7fbfdc, #b9dcda 86%, #7fb356 0);
}

.bridge { display: flex; flex-wrap: wrap; align-items: end; gap: 0.5rem }
.bridge label { flex: 1 1 0; min-width: 7rem }

@media (max-width: 30rem) {
  .goat { font-size: 0.9rem }
  .goat small { font-size: 0.8rem }
  .bridge label { flex-basis: 100% }
}
