.outcome { transition: opacity .15s }
.outcome[inert] { opacity: .35 }
