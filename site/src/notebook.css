.notebook {
  min-height: 7.2rem;
  padding-top: 0.6rem;
  border-top: 1px solid var(--rule);
}

header {
  display: flex;
  align-items: baseline;
  justify-content: space-between;
  gap: 0.5rem;
  margin-bottom: 0.35rem;
}

header span, p { color: var(--faded-ink); font-style: italic }
header span { flex: none; font-size: 0.85rem }
p { margin: 0 }

ol { display: grid; gap: 3px; margin: 0; padding: 0; list-style: none }

/* The background is a bar as long as the toll's earnings. */
li {
  --bar: #e8d6a9;

  display: flex;
  justify-content: space-between;
  gap: 0.5rem;
  margin: 0;
  padding: 0.15rem 0.5rem;
  border-radius: 4px;
  background-image: linear-gradient(var(--bar), var(--bar));
  background-repeat: no-repeat;
  font-size: 0.95rem;
  line-height: 1.3;
  transition: background-size 0.3s;
}

li.chosen { --bar: #f3c9a8; color: #8c2513 }
