h1 .badge { margin-inline-start: .75rem; font-family: var(--font-sans); letter-spacing: 0; vertical-align: middle }

@media print {
  .actions { display: none }
}
