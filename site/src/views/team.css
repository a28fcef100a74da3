h2 {
  font-size: 1.2rem;
}
