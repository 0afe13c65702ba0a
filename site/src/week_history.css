ol { padding: 0; list-style: none }
li { display: grid; margin: 0; padding-block: .6rem; border-top: 1px solid var(--border); break-inside: avoid }
time { font-size: .875rem }
b { font-weight: 600 }
