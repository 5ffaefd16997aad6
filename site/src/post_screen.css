.mark-fields { display: grid; grid-template-columns: repeat(auto-fill, minmax(8.5rem, 1fr)); gap: 0.4rem 0.75rem }
.summary { font: 600 1.1rem var(--font-heading) }
