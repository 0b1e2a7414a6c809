/* These give up some width, so that a row of them fits a phone. */
@media (max-width: 52rem) {
  .icon { flex: 0 1 auto; min-width: 0 }
}
