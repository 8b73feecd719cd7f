.longest-figure { color: var(--longest-text) }
.day-number {
  display: inline-grid;
  place-items: center;
  width: 1.5rem;
  height: 1.5rem;
  margin-inline-end: .6rem;
  border-radius: 50%;
  background: var(--selected);
  color: var(--primary-text);
  font-size: .8rem;
  font-weight: 650;
}
