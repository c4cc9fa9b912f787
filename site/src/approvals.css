ul, p, button { margin: 0 }
ul { font-size: .875rem }
li small { display: block; white-space: normal }
li button { flex: none }
