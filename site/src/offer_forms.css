.sides, .amounts { display: grid; grid-template-columns: repeat(auto-fit, minmax(11rem, 1fr)); gap: 0.75rem }
.sides { grid-template-columns: 1fr 1fr; padding: 0; border: 0 }
.sides label {
  display: flex;
  align-items: center;
  gap: 0.6rem;
  margin: 0;
  padding: 0.8rem 1rem;
  border: 1px solid var(--input);
  border-radius: var(--radius);
  font-weight: 600;
  cursor: pointer;
}
.sides input { margin: 0; accent-color: var(--side) }
.sides label:has(:checked) {
  border-color: var(--side);
  box-shadow: inset 0 0 0 1px var(--side);
  background: color-mix(in srgb, var(--side) 10%, transparent);
}
output { padding: 0.6rem 0.8rem; border-radius: var(--radius); background: var(--muted) }
