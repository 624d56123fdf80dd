.coins {
  display: inline-flex;
  align-items: center;
  gap: 0.25em;
  font-variant-numeric: lining-nums tabular-nums;
  font-weight: 700;
}

svg {
  width: 0.9em;
  height: 0.9em;
}
