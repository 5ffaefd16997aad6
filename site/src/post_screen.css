.mark-fields { display: grid; grid-template-columns: repeat(auto-fill, minmax(8.5rem, 1fr)); gap: 0.4rem 0.75rem }
.mark-fields label { display: grid; grid-template-columns: 0.9rem minmax(0, 1fr); align-items: center; gap: 0.3rem }
