h2 { outline: none; scroll-margin-block: 5rem 12rem }
ul:empty { display: none }
.choices button { flex: none }
.offers button { margin-block-start: .5rem }
