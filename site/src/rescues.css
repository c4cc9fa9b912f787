.choices:empty { display: none }
.choices button { flex: none }
.rescues button { margin-block-start: .5rem }
