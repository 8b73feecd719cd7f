.longest { font-weight: 650 }
