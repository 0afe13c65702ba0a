form { max-width: none }
.days { display: grid; grid-template-columns: repeat(auto-fill, minmax(8.5rem, 1fr)); gap: .75rem }
.days :global(label) { font-size: .85rem }
