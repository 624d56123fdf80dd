.finale {
  display: grid;
  justify-items: center;
  gap: 0.9rem;
  padding: 1.25rem 1.5rem 1.5rem;
  text-align: center;
}

h2 { margin: 0; outline: none; font-size: 1.9rem; font-style: italic; line-height: 1.15 }
p { margin: -0.4rem 0 0 }
.mark { padding: 0.25rem 0.8rem; font-size: 1.1rem }

ol {
  display: grid;
  grid-template-columns: repeat(20, minmax(0, 1fr));
  gap: 3px;
  width: 100%;
  margin: 0;
  padding: 0;
  list-style: none;
}

li {
  display: grid;
  place-items: center;
  height: 2.3rem;
  margin: 0;
  border-radius: 6px;
  background: #e4d6b3;
  font-variant-numeric: lining-nums;
  font-weight: 700;
}

.sting-free { background: var(--green); color: white }
.sting-cheap { background: var(--gold) }
.sting-dear { background: #ec8f45 }
.sting-ruinous { background: var(--red); color: white }

dl { display: flex; flex-wrap: wrap; justify-content: center; gap: 0.5rem 2.5rem; margin: 0 }
dd { margin: 0; font-size: 1.6rem; font-weight: 700 }
.row { justify-content: center }
small { color: inherit; font-size: 1rem; font-style: italic; font-weight: 400 }

@media (max-width: 46rem) {
  .finale { padding-inline: 0.9rem }
  h2 { font-size: 1.5rem }
  ol { grid-template-columns: repeat(10, minmax(0, 1fr)) }
  dl { column-gap: 1.5rem }
}
