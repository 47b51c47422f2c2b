.step-name { margin-inline-end: 0.4rem; padding-inline-start: 0.5rem; border-inline-start: 0.35rem solid var(--stage) }

@media (max-width: 62rem) {
  .shared { display: block; white-space: normal }
}
