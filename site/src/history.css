h3 { overflow-wrap: anywhere }

/* The printout is for the party, who only need the tour as it is. */
@media print {
  .history { display: none }
}
