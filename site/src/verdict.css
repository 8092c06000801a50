#verdict { min-height: 1.5rem; overflow-wrap: anywhere }
p { margin: 0 }
