.request { max-width: none; display: grid; grid-template-columns: repeat(auto-fit, minmax(8.5rem, 1fr)); align-items: start; gap: 1rem }

/* The button lines up with the fields, even when one has a message below it. */
.request > button { margin-top: calc(1lh + .35rem); justify-self: stretch }

@media (max-width: 40rem) {
  .request > button { grid-column: 1 / -1; margin-top: 0 }
}
