h1 { overflow-wrap: anywhere }
.longest { font-weight: 650 }
