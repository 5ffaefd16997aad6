.talk { --gap: 0.75rem }
.talk form { display: grid; grid-template-columns: minmax(0, 1fr) auto; align-items: start; gap: 0.4rem }

.messages { display: grid; gap: 0.6rem; max-height: 15rem; overflow-y: auto; overflow-wrap: anywhere }

.suggestion {
  display: flex;
  align-items: center;
  justify-content: space-between;
  gap: 0.5rem;
  padding: 0.4rem 0.5rem;
  border-radius: var(--radius);
  background: color-mix(in srgb, var(--brass) 18%, transparent);
}

.messages p { margin: 0 }
.suggestion button { flex: none }
