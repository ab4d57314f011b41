.names { display: grid; grid-template-columns: repeat(3, minmax(0, 1fr)); gap: 0.4rem }
.names span { flex: none; min-width: 1em; font-size: 0.78rem }
.names input { min-width: 0; font: 1.05rem var(--font-heading) }
