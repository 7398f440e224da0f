section { align-self: start }
form { margin-top: 0; gap: .6rem }
.note { color: inherit }
