.outcome {
  display: flex;
  flex-wrap: wrap-reverse;
  align-items: center;
  justify-content: center;
  gap: 0.5rem 3rem;
  padding: 1rem 1rem 0;
  --weight-size: 4rem;
}

.outcome > :global(svg) { max-width: 26rem; margin: 0 }
.outcome > div { display: grid; justify-items: center; gap: 0.4rem; padding-bottom: 1rem; text-align: center }
.outcome h2 { margin: 0; font-size: 1.75rem }
