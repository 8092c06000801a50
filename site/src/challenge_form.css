form { display: grid; grid-template-columns: minmax(0, 1fr); gap: 0.85rem; max-width: none; margin: 0; overflow-wrap: anywhere }
h3 { margin: 0; font-weight: 400 }
p { margin: 0 }
input { max-width: 9rem }
fieldset { min-width: 0; outline: none }

.segmented { justify-self: start }
.ranking { max-width: 24rem }
.choice { flex: 1 }
.others { display: flex; flex-wrap: wrap; gap: 0.4rem }
.others button { max-width: 100%; height: auto; white-space: normal }
