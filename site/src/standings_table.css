.place { display: inline-grid; place-items: center; width: 1.8rem; height: 1.8rem; border-radius: 50%; font-weight: 600 }
.place.first { background: var(--brass); color: #33230a }
small { display: block }
