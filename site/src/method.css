ul {
  display: grid;
  gap: 0.5rem;
  margin: 0.75rem 0 0;
  padding: 0;
  font-size: 0.92rem;
  list-style: none;
}

li { margin: 0 }
