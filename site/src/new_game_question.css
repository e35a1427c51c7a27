/* Three answers don't fit across a phone. */
@media (max-width: 30rem) {
  .three-answers { display: grid; grid-template-columns: 1fr }
}
