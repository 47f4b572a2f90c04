.particulars { display: grid; grid-template-columns: repeat(auto-fit, minmax(min(100%, 13rem), 1fr)); gap: 1rem 2rem }
.particulars dd { margin: 0; overflow-wrap: anywhere }
.entries li { break-inside: avoid }
.entries li div { min-width: 0; overflow-wrap: anywhere }
.entries p { margin: 0 }
strong { font-weight: 550 }
small { white-space: normal }

@media screen and (width >= 60rem) {
  .particulars { grid-template-columns: repeat(3, minmax(0, 1fr)) }
}
