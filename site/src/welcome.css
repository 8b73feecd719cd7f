.welcome {
  display: grid;
  grid-template-columns: repeat(auto-fit, minmax(min(20rem, 100%), 1fr));
  align-items: center;
  align-content: center;
  gap: 2rem 4rem;
  max-width: 60rem;
  min-height: 100dvh;
  margin-inline: auto;
  padding: 1.5rem;
}
.name { display: flex; align-items: center; gap: .5rem; font-weight: 650; color: var(--primary-text) }
h1 { font-size: clamp(1.9rem, 5vw, 2.75rem); line-height: 1.1 }
.muted { font-size: 1.1rem }
path { fill: none; stroke: var(--chart-1); stroke-width: 3 }
circle { fill: var(--background); stroke: var(--chart-1); stroke-width: 3 }
