.removed { display: block; list-style: none }
.removed li { margin: 0 }
