/* The slider's thumb lines up with the years of the chart above it. */
.timeline {
  display: grid;
  grid-template-columns: calc(2.6rem - 8px) 1fr;
  align-items: center;
  padding-right: calc(0.6rem - 8px);
}

button { justify-self: start; margin-left: -0.3rem; border-radius: 50% }
input { width: 100%; min-width: 0; margin: 0 }
